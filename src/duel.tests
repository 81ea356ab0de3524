import ./samples { ashby, barrow, calder, duel_after, journey_by, seen, trains }

test "checking a true answer confirms it" {
  var duel = duel_after([12, 14])
  duel.record_answer(seen("11:00", :station(ashby)))
  expect duel.check(2) == Finding { checked: 2, fact: seen("11:00", :station(ashby)) }
  expect duel.accuse([1, 2]).verdict is :stands(_)
}

test "checking a lie finds the suspect half an hour later, and the trains give it away" {
  var duel = duel_after([12, 14])
  duel.record_answer(seen("12:00", :train(12)))
  expect duel.check(2).fact == seen("12:30", :station(barrow))
  expect duel.accuse([2]).verdict == :broken
}

test "a lie survives its check if the trains still connect" {
  var duel = duel_after([12, 11, 14, 14])
  duel.record_answer(seen("12:00", :station(ashby)))
  expect duel.check(2).fact == seen("12:30", :station(ashby))
  expect duel.accuse([1, 2]).verdict is :stands(story) and trains(story) == [14, 14]
}

test "a lie about the last half hour turns up only the arrest" {
  var duel = duel_after([12, 14])
  duel.record_answer(seen("16:30", :station(ashby)))
  expect duel.check(2).fact == seen("17:00", :station(calder))
}

test "a refused check finds nothing out" {
  var duel = duel_after([12, 14])
  expect duel.check(1) fails :denial_checked
  expect duel.inquiry.findings.is_empty()
}

test "letting the suspect go ends with the alibi standing, even one that could be broken" {
  var duel = duel_after([12, 14])
  duel.record_answer(seen("09:30", :station(calder)))
  ending = duel.release()
  expect ending.verdict is :stands(_) and trains(ending.truth) == [12, 14]
}

test "the constable and the ending go by a revised journey, and the answers stay" {
  var duel = duel_after([12, 14])
  said = seen("12:30", :station(barrow))
  duel.record_answer(said)
  duel.revise_journey(journey_by([12, 11, 14, 14]))
  expect duel.inquiry.statements == [:denial, :answer(said)]
  expect duel.check(2).fact == seen("13:00", :train(14))
  expect trains(duel.release().truth) == [12, 11, 14, 14]
}
