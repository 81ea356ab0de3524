import ./samples { ashby, at, barrow, calder, duel_after, inquiry_with, seen, trains }

fn lies_for(inquiry: Inquiry, hour: Str) -> List<Int>? { simplest(inquiry, at(hour))?.lies }

test "the denial is never counted as a lie" {
  expect lies_for(inquiry_with([]), each("11:00", "12:00", "13:00", "14:00")) == []
}

test "an hour is ruled out if the arrest couldn't be reached after it" {
  expect lies_for(inquiry_with([]), "15:00") is none
}

test "a theory has as few lies as it can" {
  inquiry = inquiry_with([seen("11:30", :station(ashby)), seen("13:30", :station(calder))])
  expect lies_for(inquiry, "11:00") == [2]
  expect lies_for(inquiry, "12:00") == []
  expect lies_for(inquiry, "14:00") == [3]
}

test "between equally few lies, the lowest number is taken" {
  (early, late) = (seen("12:30", :station(calder)), seen("13:30", :station(barrow)))
  expect lies_for(inquiry_with(each([early, late], [late, early])), "11:00") == [2]
}

test "between journeys with the same lies, the fewest trains are taken" {
  theory = simplest(inquiry_with([seen("12:30", :station(ashby))]), at("14:00"))
  expect theory.map(found => trains(found.journey)) == [14, 16]
}

test "an answer that found no witness is a lie in every theory" {
  var duel = duel_after([10, 14])
  duel.record_answer(seen("11:30", :station(ashby)))
  expect lies_for(duel.inquiry, "12:00") == []

  // Train 12 would fit both the answer and the sighting at Barrow at 12:00.
  _ = duel.check(2)
  expect lies_for(duel.inquiry, "12:00") == [2]
}

test "a confirmed answer rules out the hours that it doesn't leave time for" {
  var duel = duel_after([12, 14])
  duel.record_answer(seen("11:30", :station(ashby)))
  _ = duel.check(2)
  expect lies_for(duel.inquiry, "11:00") is none
  expect lies_for(duel.inquiry, "12:00") == []
}
