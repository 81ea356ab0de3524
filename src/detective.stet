// The computer as the detective. It's given an Inquiry and nothing else, and uses no ports, so it
// has no way to learn the true journey.
import ./clock { Minute, half_hour }
import ./inquiry { Inquiry, Whereabouts, max_cited, question_times }
import ./timetable { Journey, Place }

pub type Move = ask(Minute) | check(Int) | accuse(List<Int>) | release

// The last question is held back until the constable has reported once.
const questions_held_back = 1

// Between equally good questions, the one nearer this time is likelier to draw a lie.
const mid_crime_hours = 13 * 60

// A journey is taken to be this many times less likely for each answer that it makes a lie.
const odds_against_a_lie = 8

pub fn next_move(inquiry: Inquiry) -> Move uses nothing {
  claim if result is :ask(time) { best_question(inquiry) == time }

  if breaking_citation(inquiry) is some(cited) { return :accuse(cited) }
  is_time_to_check = inquiry.questions_left() <= questions_held_back and inquiry.findings.is_empty()
  if not is_time_to_check and best_question(inquiry) is some(time) { return :ask(time) }
  if best_check(inquiry) is some(number) { return :check(number) }
  :release
}

// Returns the time whose worst answer would leave the fewest journeys that fit the suspect's story.
pub fn best_question(inquiry: Inquiry) -> Minute? {
  claim (result is none) == question_times().all(time => inquiry.question_refusal(time) is not none)
  claim if result is some(chosen) {
    stories = inquiry.journeys_fitting(inquiry.statements)
    inquiry.question_refusal(chosen) is none and every time in question_times() {
      if inquiry.question_refusal(time) is none {
        most_left(stories, chosen) <= most_left(stories, time)
      }
    }
  }

  stories = inquiry.journeys_fitting(inquiry.statements)
  question_times()
    .filter(time => inquiry.question_refusal(time) is none)
    .min_by(time => (most_left(stories, time), (time - mid_crime_hours).abs()))
}

// How many of the journeys would be left by the answer that rules out the fewest.
fn most_left(journeys: [Journey], time: Minute) -> Int {
  claim every place: Place {
    journeys.count(journey => journey.place_at(time) == place) <= result
  }

  claim result == 0 or any place: Place {
    journeys.count(journey => journey.place_at(time) == place) == result
  }

  places = journeys.map(journey => journey.place_at(time))
  Set.of(places).map(place => journeys.count(journey => journey.place_at(time) == place)).max()
    else 0
}

// Returns the number of the answer whose check is likeliest to break the alibi.
fn best_check(inquiry: Inquiry) -> Int? {
  var answers = List<(Int, Whereabouts)>()
  for number in 1..=inquiry.statements.size {
    answer = inquiry.answer_to_check(number) catch _ { continue }
    answers.push((number, answer))
  }

  (number, _) = try answers.max_by(((_, answer)) => promise(inquiry, answer))
  number
}

// Adds up the likelihood of each guilty journey in which the constable would find something that
// the suspect's story can't account for.
fn promise(inquiry: Inquiry, answer: Whereabouts) -> Int {
  later = answer.time + half_hour
  harmless =
    Set.of(inquiry.journeys_fitting(inquiry.statements).map(story => story.place_at(later)))
  inquiry.journeys_fitting([])
    .filter(journey => inquiry.case.setting.is_guilty(journey))
    .filter(journey => not answer.fits(journey) and not harmless.has(journey.place_at(later)))
    .sum(journey => likelihood(inquiry, journey))
}

// Supposes that the suspect lies as little as possible.
fn likelihood(inquiry: Inquiry, journey: Journey) -> Int {
  odds_against_a_lie.pow(inquiry.statements.count(said => said.fits(inquiry.case.setting, journey)))
}

// Returns the fewest statements that break the alibi, if the magistrate would hear that many.
pub fn breaking_citation(inquiry: Inquiry) -> List<Int>? {
  var citations: List<List<Int>> = [[]]
  for number in 1..=inquiry.statements.size {
    citations.append(
      citations.filter(cited => cited.size < max_cited).map(cited => cited + [number])
    )
  }

  citations.sorted_by(cited => cited.size).first_where(cited => {
    (inquiry.judge(cited) catch _ { panic("these citations are allowed") }) is :broken
  })
}
