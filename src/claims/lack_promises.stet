// What the editor can rely on in the verdict on one piece, going by its history alone.
part of lacks

// Anything that `judge` can be asked.
pub data Case {
  past: List<Sighting>,
  now: Holding,
  date: Date,
  is_partner_here: Bool,
  uncounted: List<Sighting>,
}

fn Case.verdict(self) -> Lack? { judge(@past, @now, @date, @is_partner_here, @uncounted) }

pub proof fn a_weekly_piece_is_missed(case: Case) {
  require case.now is :absent

  claim if rules.is_weekly(case.past) { case.verdict() == :absent }
  claim if case.past.size >= 3 and case.past.all(issue => is_there(issue.holding)) {
    case.verdict() == :absent
  }
}

pub proof fn a_monthly_piece_is_asked_for_in_just_its_week(case: Case, week: Week) {
  require rules.is_clearly_monthly(case.past, week)

  spec is_due = week.has(case.date)
  claim if case.now is :absent {
    case.verdict() == if is_due { :absent } else { none }
  }

  claim if case.now is :empty {
    case.verdict() == if is_due { :empty } else { none }
  }
}

pub proof fn half_of_a_pair_is_missed_unless_it_is_not_due(case: Case) {
  require case.now is :absent and case.is_partner_here

  claim case.verdict() == :absent or rules.may_be_off_week(case.past, case.date)
}

pub proof fn an_empty_piece_is_flagged_unless_it_is_not_due(case: Case) {
  require case.now is :empty

  claim case.verdict() == :empty or rules.may_be_off_week(case.past, case.date)
}

pub proof fn nobody_is_asked_for_a_one_off(case: Case) {
  require not case.is_partner_here

  claim if case.verdict() == :absent { rules.times_there(case.past) >= 3 }

  rules.a_rhythm_takes_three(case.past)
}

spec fn has_never_changed(past: [Sighting]) -> Bool {
  every one in past {
    every other in past {
      if one.holding is :filled(_) and other.holding is :filled(_) { one.holding == other.holding }
    }
  }
}

pub proof fn a_piece_that_never_changed_is_left_alone(case: Case) {
  require has_never_changed(case.past)

  claim case.verdict() is not some(:carried_over(_))
}

pub proof fn a_notice_that_was_corrected_once_is_left_alone(case: Case) {
  spec copies = rules.copies(case.past)

  require copies.size >= 3 and rules.times_changed(copies, first: 1) <= 1

  claim case.verdict() is not some(:carried_over(_))
}

pub proof fn a_sermon_that_was_repeated_once_is_still_flagged(case: Case) {
  spec copies = rules.copies(case.past)

  require copies.size >= 4 and rules.times_changed(copies, first: 1) >= copies.size - 2
  require rules.is_as_last_time(case.past, case.uncounted, case.now)

  claim case.verdict() is some(:carried_over(_))
}
