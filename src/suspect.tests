import ./inquiry { max_questions, question_times }
import ./railway { Railway }
import ./samples {
  ashby, at, barrow, calder, inquiry_with, journey_by, seen, small_case, small_setting, trains,
}
import ./timetable { Hop, Timetable }

test "the suspect tells the story that's nearest the truth" {
  truth = journey_by([12, 11, 14, 14])
  expect trains(cover_story(inquiry_with([]), truth)) == [14, 14]
  expect answer(inquiry_with([]), truth, at("12:00")) == seen("12:00", :station(ashby))
}

test "the suspect never contradicts an earlier answer, whatever is asked and checked" {
  var rng = random.new(each(0..12))
  case = draw_fair_case(edit rng)
  truth = plan_journey(edit rng, case)
  var duel = Duel.new(case, truth)
  for asked, time in rng.sample(question_times(), max_questions) {
    duel.record_answer(answer(duel.inquiry, truth, time))
    if asked < 2 { _ = duel.check(asked + 2) }
  }

  expect case.journeys.any(journey => {
    duel.inquiry.statements.all(statement => statement.fits(case.setting, journey))
  })
}

test "the right question and check would catch the computer's suspect" {
  var rng = random.new(each(0..12))
  case = draw_fair_case(edit rng)
  truth = plan_journey(edit rng, case)
  expect question_times().any(time => {
    var duel = Duel.new(case, truth)
    duel.record_answer(answer(duel.inquiry, truth, time))
    _ = duel.check(2)
    duel.accuse([1, 2]).verdict is :broken
  })
}

test "a case that has a fair journey isn't drawn again, and looking for one spends no draws" {
  seed = each(1, 2, 3, 1646, 5747, 6834)
  var rng = random.new(seed), plain = random.new(seed)
  expect draw_fair_case(edit rng).journeys == mystery.generate(edit plain).journeys
  expect rng.next() == plain.next()
}

test "a case has no fair journey if every lie is over by the time of the sighting" {
  // The only crime is to wait at Barrow for train 12, which reaches Calder before 11:30.
  timetable = Timetable.new([5; 6], [
    Hop { train: 10, from: ashby, to: barrow, departs: at("10:40"), arrives: at("10:55") },
    Hop { train: 10, from: barrow, to: calder, departs: at("10:55"), arrives: at("11:10") },
    Hop { train: 12, from: barrow, to: calder, departs: at("11:05"), arrives: at("11:20") },
  ])
  setting = Setting { ..small_setting(), railway: Railway { ..small_setting().railway, timetable } }
  expect fair_journey(random.new(1), Case.of(setting) else panic("it's a case")) is none
  expect fair_journey(random.new(1), small_case()) is not none
}
