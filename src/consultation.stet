// What the assistant has worked out for one family, and how much of it the player has been told.
import ./assistant { Advice, Hint }
import ./sitting { Sitting }
import ./studio { Arrangement }

pub type Consultation {
  // The whole way to a perfect portrait. It's private, since the player is told a move at a time.
  advice: Advice? = none,
  pub readonly hints_given: Int = 0,
  // The sitting's count of changes when the last hint was given.
  last_hinted_at: Int? = none,
}
  // There's no hint that hasn't been counted.
  claim @hints_given >= 0 and if @last_hinted_at is not none { @hints_given > 0 }

pub fn Consultation.new() -> Consultation { Consultation {} }

// The advice sets out from where everyone is now.
pub spec fn Consultation.is_up_to_date(self, visit: Sitting) -> Bool {
  @advice is some(advice) and advice.start == visit.group
}

// The advice is for this family, and if nobody has moved since the last hint, it's up to date.
pub spec fn Consultation.is_about(self, visit: Sitting) -> Bool {
  (if @advice is some(advice) { advice.is_for(visit.puzzle) })
    and if @last_hinted_at is some(changes) {
      changes < visit.changes or changes == visit.changes and @is_up_to_date(visit)
    }
}

// Returns the last hint, until a move is made or taken back, or the shot is taken.
pub fn Consultation.standing_hint(self, visit: Sitting) -> Hint? {
  if @last_hinted_at == visit.changes and not visit.is_shot { @advice?.hint() } else { none }
}

// Works out the way to a perfect portrait from where everyone is, and tells none of it.
pub fn Consultation.update_advice(edit self, visit: Sitting) {
  proved require @is_about(visit)

  @advice = assistant.advise(visit.puzzle, visit.group, @advice)
}

// A hint that still stands is only repeated, so it isn't counted again.
pub fn Consultation.give_hint(edit self, visit: Sitting) -> Hint {
  proved require @is_about(visit)

  if @standing_hint(visit) is none { @hints_given += 1 }
  @update_advice(visit)
  @last_hinted_at = visit.changes
  @advice?.hint() else panic("someone has to move")
}

pub fn Consultation.moves_left(self) -> Size? { @advice?.moves_left() }

// Returns the perfect portrait that the advice leads to.
pub fn Consultation.portrait(self) -> Arrangement {
  (@advice else panic("it was asked for")).portrait()
}
