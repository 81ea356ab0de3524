import ./duel { Duel }
import ./inquiry { Whereabouts, question_times }
import ./samples { small_case }

// The small case's day has 15 times to ask about.
type Question = Int where 0 <= it < 15

// The suspect answers as if they had made one of the case's journeys, and a different one each
// time.
data Exchange { question: Question, journey: u8, is_checked: Bool }

test "a hint fits all that's been said and verified, or names just what it doesn't" (
  exchanges: [Exchange; 3],
  real: u8,
) {
  case = small_case()
  guilty = case.guilty_journeys()
  truth = guilty[real % guilty.size]
  var duel = Duel.new(case, truth)
  for exchange in exchanges {
    time = question_times()[exchange.question]
    if duel.inquiry.question_refusal(time) is not none { continue }
    place = case.journeys[exchange.journey % case.journeys.size].place_at(time)
    duel.record_answer(Whereabouts { time, place })
    if exchange.is_checked and duel.inquiry.checks_left() > 0 {
      _ = duel.check(duel.inquiry.statements.size)
    }
  }

  inquiry = duel.inquiry
  (first_line, some(rest)) =
    text(inquiry, truth, 12 * 60).cut('\n') else panic("a hint has several lines")
  shown = case.innocent_journeys().first_where(
    journey => rest.starts_with("{itinerary(case.setting.railway, journey)}\nThat would")
  ) else panic("a hint shows an innocent journey")
  expect first_line.starts_with("You could say") == inquiry.fits(shown, inquiry.statements)
  expect first_line.starts_with("No journey fits")
    == inquiry.journeys_fitting(inquiry.statements).is_empty()

  named = first_line.replace(",", " ").trim_suffix(":").words().map(word => Text(word))
  for at, statement in inquiry.statements {
    expect named.has("{at + 1}") != statement.fits(case.setting, shown)
  }

  for finding in inquiry.findings {
    expect named.has(clock.format(finding.fact.time)) != finding.fact.fits(shown)
  }
}
