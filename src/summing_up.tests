import ./samples {
  ashby, at, barrow, calder, duel_after, inquiry_with, journey_by, seen, small_setting, trains,
}

// Cites all of the answers, which are statements 2, 3 and so on.
fn gap_in(answers: [Whereabouts]) -> Gap {
  cited = List.filled_by(answers.size, at => at + 2)
  :out_of_reach(gap) = reason(inquiry_with(answers), cited) else panic("a clue is out of reach")
  gap
}

test "two places at one time come before any other reason, and the earliest pair is named" {
  var duel = duel_after([10, 16])
  duel.record_answer(seen("13:30", :station(ashby)))
  duel.record_answer(seen("14:00", :station(calder)))
  duel.record_answer(seen("11:30", :station(calder)))
  duel.record_answer(seen("12:00", :train(12)))
  duel.record_answer(seen("10:00", :station(calder)))
  _ = duel.check(2)
  _ = duel.check(4)
  expect reason(duel.inquiry, each([3, 5, 6], [6, 5, 3]))
    == :two_places(seen("12:00", :train(12)), seen("12:00", :station(barrow)))
}

test "the first clue that's out of reach is named, in order of time" {
  (early, late) = (seen("11:30", :station(ashby)), seen("12:00", :station(calder)))
  gap = gap_in([seen("14:00", :station(ashby)), late, early])
  expect (gap.after, gap.missed, gap.station, gap.deadline) == (early, late, calder, at("12:00"))

  // Train 10 is quicker, but it doesn't keep to the earlier clue.
  expect gap.quickest.map(trains) == [12, 12]
}

test "to be on a train, the suspect has to reach its last station in time to change" {
  gap = gap_in([seen("11:30", :station(calder)), seen("12:00", :train(12))])
  expect (gap.station, gap.deadline) == (barrow, at("11:45"))
}

test "having been at a station before an earlier clue isn't getting there" {
  gap = gap_in([seen("11:30", :station(calder)), seen("12:30", :station(barrow))])
  expect gap.station == barrow and gap.quickest is none
}

test "the arrest is a clue, and the day's start may be the one before" {
  stranded = gap_in([seen("13:00", :station(ashby))])
  expect stranded.missed == seen("17:00", :station(calder)) and stranded.quickest is none
  expect gap_in([seen("10:30", :station(barrow))]).after == seen("09:00", :station(ashby))
}

test "an answer that wasn't cited is no clue" {
  inquiry = inquiry_with([seen("10:00", :station(calder)), seen("12:30", :station(barrow))])
  expect reason(inquiry, [1, 3]) == :denied([at("12:00")])
}

test "the denial fails on the fewest hours, and the earliest between equals" {
  setting = small_setting()
  expect fewest_hours(setting, [journey_by([10, 16])]) == [at("11:00")]
  expect fewest_hours(setting, [journey_by([10, 16]), journey_by([14, 16])]) == [at("13:00")]
  expect fewest_hours(setting, [journey_by([14, 16]), journey_by([10, 12])])
    == [at("11:00"), at("13:00")]
  expect fewest_hours(setting, [journey_by([10, 10])]) is none
}
