// Proves that what a device is sent doesn't depend on what it may not know. Nothing calls this
// code.
part of state

// ## One line, of any notice

// **Contact details.** Unless a device was established then and still is, it would be sent the same
// line for an attempt or its grant, whatever the details were.
pub proof fn details_are_hidden(
  number: Number,
  at: Moment,
  incident: Incident,
  then: Standing,
  code: Code,
  standing: Standing,
  other: Attempt,
) {
  require then is not :established or standing is not :established

  claim Notice(number, at, incident, then, code).line(standing)
    == Notice(number, at, with_details(incident, other), then, code).line(standing)
}

spec fn with_details(incident: Incident, details: Attempt) -> Incident {
  match incident {
    :recovery(_) => :recovery(details)
    :grant(attempt, _) => :grant(attempt, details)
    :removal(_) | :denial(_) => incident
  }
}

// **Codes.** Unless a device may object, it would be sent the same line whatever the code was.
pub proof fn code_is_hidden(
  number: Number,
  at: Moment,
  incident: Incident,
  then: Standing,
  code: Code,
  standing: Standing,
  other: Code,
) {
  require standing is not :may_object

  claim Notice(number, at, incident, then, code).line(standing)
    == Notice(number, at, incident, then, other).line(standing)
}

// ## All that a device can learn from one State

type Reply<T> = replied(T) | refused(Refusal)

fn reply_of<T>(f: fn() -> T fails Refusal) -> Reply<T> {
  :replied(f() catch refusal { return :refused(refusal) })
}

// All that a device can learn about one event: its notice, and the replies to an objection and to a
// dispute.
data View { lines: Reply<List<Text>>?, objection: Reply<Bool>, dispute: Reply<Bool> }

fn view_of(state: State, who: SignedIn, number: Number, guess: Code, now: Moment) -> View {
  var draft = copy state, other_draft = copy state
  View {
    lines: if state.notice(who, number) is some(notice) {
      reply_of(() => state.lines_for(who, [notice], now))
    } else {
      none
    },
    objection: reply_of(() => {
      // allow(lost-edit): Only the reply matters here.
      draft.protest(who, number, :object(guess), now)
      true
    }),
    dispute: reply_of(() => {
      // allow(lost-edit): Only the reply matters here.
      other_draft.protest(who, number, :dispute, now)
      true
    }),
  }
}

// Whether two States agree on what this device may know of that event, by NOTES.md's rule 3.
// They may differ in everything else, including other events, devices' notices and accounts.
spec fn look_alike(a: State, b: State, who: SignedIn, number: Number, now: Moment) -> Bool {
  key = (who.account, who.device, number)
  a.accounts.row(who.account) == b.accounts.row(who.account)
    and match (a.notices.row(key), b.notices.row(key)) {
      (none, none) => true
      (some(saved), some(other_saved)) => {
        then = saved.standing_at_event
        may_see_details = then is :established and a.has_standing(who, now, :established)
        may_see_code = then is :established | :may_object and a.has_standing(who, now, :may_object)
        other_saved.standing_at_event == then
          and (if may_see_code { other_saved.code == saved.code })
          and a.history.row((who.account, number)) is some(entry)
          and b.history.row((who.account, number)) is some(other_entry)
          and entry.at == other_entry.at
          and match (entry.event, other_entry.event) {
            (:recover(attempt), :recover(other)) => if may_see_details { attempt == other }
            (:remove(_, remover), :remove(_, other)) => if may_see_code { remover == other }
            (:grant(attempt), _) => entry.event == other_entry.event
              and agree_on_granted(a, b, who, attempt, may_see_details)
            (:deny(_), _) => entry.event == other_entry.event
            else => false
          }
      }
      else => false
    }
}

// The attempt's details may differ, unless the device was established at the attempt too.
spec fn agree_on_granted(
  a: State,
  b: State,
  who: SignedIn,
  number: Number,
  may_see_details: Bool,
) -> Bool {
  key = (who.account, who.device, number)
  then = a.notices.row(key)?.standing_at_event
  b.notices.row(key)?.standing_at_event == then
    and (if may_see_details and then is some(:established) {
      a.history.row((who.account, number))?.event is some(:recover(attempt))
        and b.history.row((who.account, number))?.event is some(:recover(other))
        and attempt == other
    })
}

// **Secrets.** Contact details, origins, removers and codes make no difference to a device that may
// not see them. `fails nothing` makes sure that refusals are compared too.
pub fn secrets_change_nothing(
  a: State,
  b: State,
  who: SignedIn,
  number: Number,
  guess: Code,
  now: Moment,
) -> ProofOnly<Bool> fails nothing {
  claim result

  in_a = view_of(a, who, number, guess, now)
  in_b = view_of(b, who, number, guess, now)
  proof_only(if look_alike(a, b, who, number, now) { in_a == in_b })
}
