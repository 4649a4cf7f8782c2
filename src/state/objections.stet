// Saves and lists devices' objections. attempts.stet says what they hold up.
part of state

// Whether this device has a notice of that event with that code, and may object to it.
spec fn State.offers(self, who: SignedIn, event: Number, code: Code, now: Moment) -> Bool {
  @notices.row((who.account, who.device, event)) is some(saved)
    and saved.code == code
    and saved.standing_at_event is :established | :may_object
    and @history.row((who.account, event))?.event is some(:recover(_) | :remove(..))
    and @has_standing(who, now, :may_object)
}

// Whether this device has a notice of that event, which would be full if it were sent now.
spec fn State.shows_details(self, who: SignedIn, event: Number, now: Moment) -> Bool {
  @notices.row((who.account, who.device, event))?.standing_at_event is some(:established)
    and @history.row((who.account, event))?.event is some(:recover(_))
    and @has_standing(who, now, :established)
}

// Saves a device's objection to one of its notices. To repeat it changes nothing, so a retry is
// safe.
pub fn State.protest(edit self, who: SignedIn, event: Number, protest: Protest, now: Moment) {
  // **Who may.** Objecting works exactly when it's offered, and disputing when the notice is full.
  claim if (old self).is_valid() {
    succeeds == match protest {
      :object(code) => (old self).offers(who, event, code, now)
      :dispute => (old self).shows_details(who, event, now)
    }
  }

  // **Nothing else.** It can only save that one objection.
  claim identical(self, State { ..old self, objections: @objections })
  claim every id: Int {
    @objections.row(id) == old @objections.row(id)
      or (succeeds
        and @objections.row(id)
          == Objection { at: now, account: who.account, device: who.device, event })
  }

  notice = @notice(who, event) else fail Refusal.no_chance
  standing = @standing_of(who, now)
  match protest {
    :object(code) => notice.check_objection(standing, code)
    :dispute => notice.check_dispute(standing)
  }

  if @objections.find(it => it.notice, (who.account, who.device, event)) is not none { return }

  objection = Objection { at: now, account: who.account, device: who.device, event }
  @objections.insert(@objections.size() + 1, objection)
}

pub fn State.objections_after(self, after: Int) -> List<(Int, Objection)> {
  @objections.all().after(after).limit(page_size).to_list()
}
