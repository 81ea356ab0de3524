import ./inquiry { Finding, max_questions }
import ./samples { ashby, at, barrow, calder, inquiry_with, journey_by, seen, trains }

test "the suspect tells the story that's nearest the truth" {
  truth = journey_by([12, 11, 14, 14])
  expect trains(cover_story(inquiry_with([]), truth)) == [14, 14]
  expect answer(inquiry_with([]), truth, at("12:00")) == seen("12:00", :station(ashby))
}

test "the story changes to fit a finding" {
  truth = journey_by([12, 11, 14, 14])
  var inquiry = inquiry_with([seen("10:00", :station(ashby))])
  inquiry.record_finding(Finding { checked: 2, fact: seen("12:30", :station(calder)) })
  expect trains(cover_story(inquiry, truth)) == [12, 12]
}

test "a cornered suspect sticks to what was said" {
  var inquiry = inquiry_with([seen("12:00", :train(12))])
  inquiry.record_finding(Finding { checked: 2, fact: seen("12:30", :station(barrow)) })
  expect trains(cover_story(inquiry, journey_by([12, 14]))) == [12, 12]
}

test "the suspect never contradicts an earlier answer, whatever is asked and checked" {
  var rng = random.new(each(0..12))
  case = mystery.generate(edit rng)
  truth = plan_journey(edit rng, case)
  var duel = Duel.new(case, truth)
  for asked, time in rng.sample(question_times(), max_questions) {
    duel.record_answer(answer(duel.inquiry, truth, time))
    if asked < 2 { _ = duel.check(asked + 2) }
  }

  expect case.journeys.any(journey => {
    duel.inquiry.statements.all(statement => statement.fits(case.setting, journey))
  })
}

test "the right question and check would catch the computer's suspect" {
  var rng = random.new(each(0..12))
  case = mystery.generate(edit rng)
  truth = plan_journey(edit rng, case)
  expect question_times().any(time => {
    var duel = Duel.new(case, truth)
    duel.record_answer(answer(duel.inquiry, truth, time))
    _ = duel.check(2)
    duel.accuse([1, 2]).verdict is :broken
  })
}
