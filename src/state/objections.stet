// Saves and lists devices' objections. attempts.stet says what they hold up.
part of state

// Whether this device has a notice of that event with that code, and may object to it.
spec fn State.offers(self, who: SignedIn, event: Number, code: Code, now: Moment) -> Bool {
  @notices.row((who.account, who.device, event)) is some(saved)
    and saved.code == code
    and saved.standing_at_event is :established | :may_object
    and @history.row((who.account, event))?.event is some(:recover(_) | :remove(..))
    and @has_standing(who, now, :may_object)
}

// Saves a removed device's objection to its removal, or to an attempt.
pub fn State.object(edit self, who: SignedIn, event: Number, code: Code, now: Moment) {
  // **Objecting.** It works exactly when it's offered, and can only save that one objection.
  claim if (old self).is_valid() { succeeds == (old self).offers(who, event, code, now) }
  claim identical(self, State { ..old self, objections: @objections })
  claim every id: Int {
    @objections.row(id) == old @objections.row(id)
      or (succeeds
        and @objections.row(id)
          == Objection { at: now, account: who.account, device: who.device, event })
  }

  notice = @notice(who, event) else fail Refusal.no_chance
  notice.check_objection(@standing_of(who, now), code)
  @save_objection(who, event, now)
}

// Whether this device has a notice of that event, which would be full if it were sent now.
spec fn State.shows_details(self, who: SignedIn, event: Number, now: Moment) -> Bool {
  @notices.row((who.account, who.device, event))?.standing_at_event is some(:established)
    and @history.row((who.account, event))?.event is some(:recover(_))
    and @has_standing(who, now, :established)
}

// Saves an established device's objection to an attempt, which needs no code.
pub fn State.dispute(edit self, who: SignedIn, event: Number, now: Moment) {
  // **Disputing.** It works exactly when the notice is full, and can only save that one objection.
  claim if (old self).is_valid() { succeeds == (old self).shows_details(who, event, now) }
  claim identical(self, State { ..old self, objections: @objections })
  claim every id: Int {
    @objections.row(id) == old @objections.row(id)
      or (succeeds
        and @objections.row(id)
          == Objection { at: now, account: who.account, device: who.device, event })
  }

  notice = @notice(who, event) else fail Refusal.no_chance
  notice.check_dispute(@standing_of(who, now))
  @save_objection(who, event, now)
}

// To repeat an objection changes nothing, so a retry is safe.
fn State.save_objection(edit self, who: SignedIn, event: Number, now: Moment) {
  if @objections.find(it => it.notice, (who.account, who.device, event)) is not none { return }

  objection = Objection { at: now, account: who.account, device: who.device, event }
  @objections.insert(@objections.size() + 1, objection)
}

pub fn State.objections_after(self, after: Int) -> List<(Int, Objection)> {
  @objections.all().after(after).limit(page_size).to_list()
}
