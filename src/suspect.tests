import ./casebook
import ./duel { Duel }
import ./inquiry { max_questions, question_times }
import ./samples { ashby, at, inquiry_with, journey_by, seen, trains }

test "the suspect tells the story that's nearest the truth" {
  truth = journey_by([12, 11, 14, 14])
  expect trains(cover_story(inquiry_with([]), truth)) == [14, 14]
  expect answer(inquiry_with([]), truth, at("12:00")) == seen("12:00", :station(ashby))
}

test "the suspect never contradicts an earlier answer, whatever is asked and checked" {
  var rng = random.new(each(0..12))
  case = casebook.draw(edit rng)
  truth = plan_journey(edit rng, case)
  var duel = Duel.new(case, truth)
  for asked, time in rng.sample(question_times(), max_questions) {
    duel.record_answer(answer(duel.inquiry, truth, time))
    if asked < 2 { _ = duel.check(asked + 2) }
  }

  expect case.journeys.any(journey => {
    duel.inquiry.statements.all(statement => statement.fits(case.setting, journey))
  })
}

test "the right question and check would catch the computer's suspect" {
  var rng = random.new(each(0..12))
  case = casebook.draw(edit rng)
  truth = plan_journey(edit rng, case)
  expect question_times().any(time => {
    var duel = Duel.new(case, truth)
    duel.record_answer(answer(duel.inquiry, truth, time))
    _ = duel.check(2)
    duel.accuse([1, 2]).verdict is :broken
  })
}
