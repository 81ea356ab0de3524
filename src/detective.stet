// The computer as the detective. It's given an Inquiry and nothing else, and uses no ports, so it
// has no way to learn the true journey.
import ./clock { Minute, half_hour }
import ./inquiry { Inquiry, Whereabouts, max_cited, question_times }
import ./timetable { Journey, Place }

pub type Move = ask(Minute) | check(Int) | accuse(List<Int>) | release

// The last question is held back until the constable has reported once.
const questions_held_back = 1

// Between equally good questions, the one nearer this time is likelier to draw a lie.
const mid_crime_hours = 13 * 60

// A journey is taken to be this many times less likely for each answer that it makes a lie.
const odds_against_a_lie = 8

pub fn next_move(inquiry: Inquiry) -> Move uses nothing {
  // It accuses whenever it can win, and never otherwise.
  claim every cited: List<Int> {
    if inquiry.is_broken_by(cited) { result is :accuse(_) }
  }

  claim if result is :accuse(cited) { inquiry.is_broken_by(cited) }

  // It keeps the rules, and never gives up with a question or a check to spend.
  claim if result is :ask(time) { inquiry.may_ask(time) and best_question(inquiry) == time }
  claim if result is :check(number) { inquiry.may_check(number) }
  claim if result is :release {
    (every time: Minute { not inquiry.may_ask(time) })
      and every number: Int { not inquiry.may_check(number) }
  }

  // It asks five questions, checks, asks the sixth and checks again.
  claim if result is not :accuse(_) {
    match (inquiry.statements.size - 1, inquiry.findings.size) {
      (0..=4, 0) | (5, 1) => result is :ask(_)
      (5, 0) | (6, 1) => result is :check(_)
      (6, 2) => result is :release
      else => true
    }
  }

  if breaking_citation(inquiry) is some(cited) { return :accuse(cited) }
  is_time_to_check = inquiry.questions_left() <= questions_held_back and inquiry.findings.is_empty()
  if not is_time_to_check and best_question(inquiry) is some(time) { return :ask(time) }
  if best_check(inquiry) is some(number) { return :check(number) }
  :release
}

// Returns the time whose worst answer would leave the fewest journeys that fit the suspect's story.
pub fn best_question(inquiry: Inquiry) -> Minute? {
  claim (result is none) == (inquiry.questions_left() == 0)
  claim if result is some(chosen) {
    stories = inquiry.journeys_fitting(inquiry.statements)
    inquiry.may_ask(chosen) and every time: Minute {
      if inquiry.may_ask(time) {
        most_left(stories, chosen) <= most_left(stories, time)
          and if most_left(stories, chosen) == most_left(stories, time) {
            (chosen - 13 * 60).abs() <= (time - 13 * 60).abs()
          }
      }
    }
  }

  proof inquiry.has_a_time_to_ask_about()
  stories = inquiry.journeys_fitting(inquiry.statements)
  question_times()
    .filter(time => inquiry.question_refusal(time) is none)
    .min_by(time => (most_left(stories, time), (time - mid_crime_hours).abs()))
}

// How many of the journeys would be left by the answer that rules out the fewest.
fn most_left(journeys: [Journey], time: Minute) -> Int {
  claim every place: Place {
    journeys.count(journey => journey.place_at(time) == place) <= result
  }

  claim result == 0 or any place: Place {
    journeys.count(journey => journey.place_at(time) == place) == result
  }

  places = journeys.map(journey => journey.place_at(time))
  Set.of(places).map(place => journeys.count(journey => journey.place_at(time) == place)).max()
    else 0
}

// Returns the number of the answer whose check is likeliest to break the alibi.
fn best_check(inquiry: Inquiry) -> Int? {
  claim if result is some(number) { inquiry.may_check(number) }
  claim every number: Int {
    if inquiry.may_check(number) { result is not none }
  }

  var answers = List<(Int, Whereabouts)>()
  for number in 1..=inquiry.statements.size {
    answer = inquiry.answer_to_check(number) catch _ { continue }
    answers.push((number, answer))
  }

  (number, _) = try answers.max_by(((_, answer)) => promise(inquiry, answer))
  number
}

// Adds up the likelihood of each guilty journey in which the constable would find something that
// the suspect's story can't account for.
fn promise(inquiry: Inquiry, answer: Whereabouts) -> Int {
  later = answer.time + half_hour
  harmless =
    Set.of(inquiry.journeys_fitting(inquiry.statements).map(story => story.place_at(later)))
  inquiry.journeys_fitting([])
    .filter(journey => inquiry.case.setting.is_guilty(journey))
    .filter(journey => not answer.fits(journey) and not harmless.has(journey.place_at(later)))
    .sum(journey => likelihood(inquiry, journey))
}

// Supposes that the suspect lies as little as possible.
fn likelihood(inquiry: Inquiry, journey: Journey) -> Int {
  odds_against_a_lie.pow(inquiry.statements.count(said => said.fits(inquiry.case.setting, journey)))
}

// Returns the fewest statements that break the alibi, if the magistrate would hear that many.
pub fn breaking_citation(inquiry: Inquiry) -> List<Int>? {
  claim if result is some(chosen) { inquiry.is_broken_by(chosen) }
  claim every cited: List<Int> {
    if inquiry.is_broken_by(cited) { result is some(chosen) and chosen.size <= cited.size }
  }

  candidates = citations(inquiry.statements.size)

  // A winning citation still wins when it's put in order, and then it's one of the candidates.
  prove every cited: List<Int> {
    if inquiry.is_broken_by(cited) {
      candidates.has(in_order(cited, inquiry.statements.size))
        and inquiry.is_broken_by(in_order(cited, inquiry.statements.size))
        and in_order(cited, inquiry.statements.size).size <= cited.size
    }
  }

  candidates.sorted_by(cited => cited.size).first_where(cited => {
    (inquiry.judge(cited) catch _ { panic("these citations are allowed") }) is :broken
  })
}

// Every choice of statements that the magistrate would hear, out of the first `count`.
fn citations(count: Size) -> List<List<Int>> {
  claim every cited: List<Int> {
    if cited.size <= max_cited { result.has(in_order(cited, count)) }
  }

  var choices: List<List<Int>> = [[]]
  for at in 0..count {
    // Every choice from the first `at` statements is there.
    invariant every cited: List<Int> {
      if cited.size <= max_cited { choices.has(in_order(cited, at)) }
    }

    choices.append(choices.filter(cited => cited.size < max_cited).map(cited => cited + [at + 1]))
  }

  choices
}

// The numbers from 1 to `last` that are cited, in order and once each.
spec fn in_order(cited: [Int], last: Int) -> [Int] {
  claim every number: Int {
    result.has(number) == (1 <= number <= last and cited.has(number))
  }

  claim result.size <= cited.count(number => number <= last)

  if last < 1 { return [] }
  if cited.has(last) { in_order(cited, last - 1) + [last] } else { in_order(cited, last - 1) }
}
