import random
import ./casebook
import ./duel { Duel }
import ./inquiry { Finding }
import ./railway { pick }
import ./samples { ashby, at, barrow, calder, inquiry_with, seen }
import ./suspect

test "the first question tells the three alibis apart" {
  // At 12:00 they're at Calder, on train 12 and at Ashby.
  expect next_move(inquiry_with([])) == :ask(at("12:00"))
}

test "a contradiction is presented at once, with no statement to spare" {
  inquiry = inquiry_with([
    seen("11:30", :station(calder)),
    seen("10:00", :station(ashby)),
    seen("12:30", :station(ashby)),
  ])
  expect next_move(inquiry) == :accuse([2, 4])
  expect next_move(inquiry_with([seen("12:00", :station(barrow))])) == :accuse([1, 2])
}

test "the check goes to the answer that could hide the crime" {
  var inquiry = inquiry_with([
    seen("09:30", :station(ashby)),
    seen("10:00", :station(ashby)),
    seen("13:00", :train(14)),
    seen("15:00", :station(calder)),
    seen("16:00", :station(calder)),
  ])
  expect next_move(inquiry) == :check(4)
  inquiry.record_finding(Finding { checked: 4, fact: seen("13:00", :train(14)) })
  expect next_move(inquiry) is :ask(_)
}

// Plays the computer against itself, and returns whether the detective won. A move that the rules
// refuse fails the test.
fn detective_wins(seed: Int) -> Bool {
  var rng = random.new(seed)
  case = casebook.draw(edit rng)
  truth = suspect.plan_journey(edit rng, case)
  var duel = Duel.new(case, truth)
  loop {
    match next_move(duel.inquiry) {
      :ask(time) => duel.record_answer(suspect.answer(duel.inquiry, truth, time))
      :check(number) => { _ = duel.check(number) }
      :accuse(cited) => {
        expect duel.accuse(cited).verdict == :broken
        return true
      }
      :release => {
        expect duel.inquiry.questions_left() == 0 and duel.inquiry.checks_left() == 0
        return false
      }
    }
  }
}

test "the duel is fairly even" {
  set_time_limit(120s)
  var wins = 0
  for seed in 0..40 {
    if detective_wins(seed) { wins += 1 }
  }

  expect 12 <= wins <= 28
}

test "the detective finishes the inquiry, whatever nonsense it's told" {
  var rng = random.new(each(0..20))
  var duel = Duel.new(samples.small_case(), samples.journey_by([12, 14]))
  loop {
    match next_move(duel.inquiry) {
      :ask(time) => {
        place = pick(edit rng, duel.inquiry.case.journeys).place_at(time)
        duel.record_answer(Whereabouts { time, place })
      }
      :check(number) => { _ = duel.check(number) }
      :accuse(cited) => {
        expect duel.accuse(cited).verdict == :broken
        return
      }
      :release => return
    }
  }
}
