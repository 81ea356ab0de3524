// The record that lies open on the table: the case, the suspect's statements and the constable's
// findings. It's all that the detective knows, and all that the verdict goes by.
import ./clock { Minute, day_ends, day_starts, half_hour }
import ./mystery { Case, Setting }
import ./timetable { Journey, Place }

pub const max_questions = 6
pub const max_checks = 2
pub const max_cited = 3

pub data Whereabouts { time: Minute, place: Place }

pub fn Whereabouts.fits(self, journey: Journey) -> Bool { journey.place_at(@time) == @place }

// The denial, which is always statement 1, is "I wasn't at the scene on any of those hours".
pub type Statement = denial | answer(Whereabouts)

pub fn Statement.fits(self, setting: Setting, journey: Journey) -> Bool {
  match self {
    :denial => not setting.is_guilty(journey)
    :answer(answer) => answer.fits(journey)
  }
}

// What the constable verified when sent to check the statement with this number.
pub data Finding { checked: Int, fact: Whereabouts }

// An alibi that stands comes with a journey that shows why.
pub type Verdict = broken | stands(Journey)

pub table Refusal   | message: Str {
  no_questions_left | "There are no questions left."
  bad_time          | "Ask about an hour or a half hour, from 09:30 to 16:30."
  already_asked     | "That question has been answered already."
  no_checks_left    | "There are no checks left."
  no_such_statement | "There's no statement with that number."
  denial_checked    | "Nobody at the scene saw who it was. Check one of the answers."
  already_checked   | "That answer has been checked already."
  too_many_cited    | "The magistrate will hear three statements at most."
}

// Statements are numbered from 1, as the players see them.
pub type Inquiry {
  pub readonly case: Case,
  pub readonly statements: List<Statement>,
  pub readonly findings: List<Finding>,
}
  claim 1 <= @statements.size <= 1 + max_questions and @findings.size <= max_checks
  // The denial comes first, and only there.
  claim every at, statement in @statements { (statement is :denial) == (at == 0) }
  claim every finding in @findings { 2 <= finding.checked <= @statements.size }

// The claims go by these limits, so they have to be the ones that the player is promised.
claim max_questions == 6 and max_checks == 2 and max_cited == 3

pub fn Inquiry.new(take case: Case) -> Inquiry {
  claim identical(result.case, case) and result.statements == [:denial] and result.findings == []

  Inquiry { case, statements: [:denial], findings: [] }
}

pub fn Inquiry.questions_left(self) -> Int { 1 + max_questions - @statements.size }
pub fn Inquiry.checks_left(self) -> Int { max_checks - @findings.size }

// The times that can be asked about.
pub fn question_times() -> List<Minute> {
  claim every time: Minute {
    result.has(time) == (9 * 60 < time < 17 * 60 and time % 30 == 0)
  }

  var times = List<Minute>()
  for time in day_starts + half_hour..day_ends by half_hour { times.push(time) }
  times
}

// Whether a question is left, and this is an hour or a half hour that hasn't been asked about.
pub spec fn Inquiry.may_ask(self, time: Minute) -> Bool {
  @statements.size - 1 < max_questions
    and 9 * 60 < time < 17 * 60
    and time % 30 == 0
    and every said in @statements { not (said is :answer(answer) and answer.time == time) }
}

// There are more times to ask about than there are questions.
pub proof fn Inquiry.has_a_time_to_ask_about(self) {
  claim (@questions_left() > 0) == any time: Minute { @may_ask(time) }

  // Otherwise fewer than seven statements would cover these seven hours.
  if @questions_left() > 0 and every time: Minute { not @may_ask(time) } {
    hours: List<Int> = [600, 660, 720, 780, 840, 900, 960]
    asked = @statements.map(said => if said is :answer(answer) { Int(answer.time) } else { 0 })
    pigeonhole(hours, hour => hour, asked)
  }
}

// Whether a check is left, and this is the number of an answer that hasn't been checked.
pub spec fn Inquiry.may_check(self, number: Int) -> Bool {
  @findings.size < max_checks
    and 2 <= number <= @statements.size
    and every finding in @findings { finding.checked != number }
}

// Whether the magistrate would hear the statements with these numbers.
pub spec fn Inquiry.may_cite(self, cited: [Int]) -> Bool {
  cited.size <= max_cited and every number in cited { 1 <= number <= @statements.size }
}

pub fn Inquiry.question_refusal(self, time: Minute) -> Refusal? {
  claim (result is none) == @may_ask(time)

  if @questions_left() == 0 { return :no_questions_left }
  if not question_times().has(time) { return :bad_time }
  if @statements.any(said => said is :answer(answer) and answer.time == time) {
    return :already_asked
  }

  none
}

pub fn Inquiry.record_answer(edit self, answer: Whereabouts) {
  claim succeeds == (old self).may_ask(answer.time)
  claim @statements == if fails { old @statements } else { old @statements + [:answer(answer)] }
  claim @findings == old @findings and identical(@case, old @case)

  if @question_refusal(answer.time) is some(refusal) { fail refusal }
  @statements.push(:answer(answer))
}

pub fn Inquiry.statement(self, number: Int) -> Statement {
  require 1 <= number <= @statements.size

  @statements[number - 1]
}

// The same, for a number that a player chose, and which may be no statement's.
fn Inquiry.look_up(self, number: Int) -> Statement {
  if not (1 <= number <= @statements.size) { fail Refusal.no_such_statement }
  @statement(number)
}

// Returns the answer with this number, or fails if the constable can't be sent to check it.
pub fn Inquiry.answer_to_check(self, number: Int) -> Whereabouts {
  claim succeeds == @may_check(number)
  claim if succeeds { @statements[number - 1] == :answer(result) }

  if @checks_left() == 0 { fail Refusal.no_checks_left }
  :answer(answer) = @look_up(number) else fail Refusal.denial_checked
  if @findings.any(finding => finding.checked == number) { fail Refusal.already_checked }
  answer
}

pub fn Inquiry.record_finding(edit self, finding: Finding) {
  claim succeeds == (old self).may_check(finding.checked)
  claim @findings == if fails { old @findings } else { old @findings + [finding] }
  claim @statements == old @statements and identical(@case, old @case)

  _ = @answer_to_check(finding.checked)
  @findings.push(finding)
}

pub spec fn Inquiry.is_verified(self, fact: Whereabouts) -> Bool {
  (fact.time == 9 * 60 and fact.place == :station(@case.setting.home))
    or (fact.time == 17 * 60 and fact.place == :station(@case.setting.arrested_at))
    or any finding in @findings { finding.fact == fact }
}

// The two facts that the case opens with, and the constable's, in order of time.
pub fn Inquiry.verified_facts(self) -> List<Whereabouts> {
  claim every fact: Whereabouts { result.has(fact) == @is_verified(fact) }

  setting = @case.setting
  var facts = @findings.map(finding => finding.fact)
  facts.push(Whereabouts { time: day_starts, place: :station(setting.home) })
  facts.push(Whereabouts { time: day_ends, place: :station(setting.arrested_at) })
  facts.sort_by(fact => fact.time)
  facts.dedup()
  facts
}

// Whether the constable confirmed the answer, and didn't come back with no witness.
pub fn Inquiry.is_confirmation(self, finding: Finding) -> Bool {
  @statement(finding.checked) == :answer(finding.fact)
}

// The answer that was checked, if the constable found no witness for it.
pub fn Inquiry.unwitnessed_answer(self, finding: Finding) -> Whereabouts? {
  :answer(said) = @statement(finding.checked) else panic("only an answer can be checked")
  if @is_confirmation(finding) { none } else { said }
}

// Whether the journey makes false each answer for which the constable found no witness.
pub spec fn Inquiry.unwitnessed_are_false_on(self, journey: Journey) -> Bool {
  every finding in @findings {
    if @statements[finding.checked - 1] is :answer(said) and said != finding.fact {
      journey.place_at(said.time) != said.place
    }
  }
}

// Whether the suspect could really have made this journey, given all that the constable has
// reported.
pub spec fn Inquiry.could_be_real(self, journey: Journey) -> Bool {
  @case.setting.is_possible_and_guilty(journey)
    and (every finding in @findings { journey.place_at(finding.fact.time) == finding.fact.place })
    and @unwitnessed_are_false_on(journey)
}

// Whether the journey fits each sighting, and makes false each answer that found no witness. A true
// answer would have been confirmed. That's no proof for the magistrate, but a theory or a new real
// journey has to respect it.
pub fn Inquiry.agrees_with_reports(self, journey: Journey) -> Bool {
  claim result
    == ((every finding in @findings { journey.place_at(finding.fact.time) == finding.fact.place })
      and @unwitnessed_are_false_on(journey))

  @findings.all(finding => {
    finding.fact.fits(journey)
      and not (@unwitnessed_answer(finding) is some(said) and said.fits(journey))
  })
}

// Whether the journey fits everything that the constable has verified, and these statements.
pub fn Inquiry.fits(self, journey: Journey, statements: [Statement]) -> Bool {
  claim result
    == ((every finding in @findings { journey.place_at(finding.fact.time) == finding.fact.place })
      and every statement in statements {
        match statement {
          :denial => not @case.setting.is_guilty(journey)
          :answer(answer) => journey.place_at(answer.time) == answer.place
        }
      })

  @findings.all(finding => finding.fact.fits(journey))
    and statements.all(statement => statement.fits(@case.setting, journey))
}

// The numbers of the statements that the journey doesn't fit.
pub fn Inquiry.statements_against(self, journey: Journey) -> List<Int> {
  claim every number: Int {
    result.has(number)
      == (1 <= number <= @statements.size
        and not @statements[number - 1].fits(@case.setting, journey))
  }

  claim is_rising(result)

  var numbers = List<Int>()
  for at, statement in @statements {
    if not statement.fits(@case.setting, journey) { numbers.push(at + 1) }
  }

  numbers
}

// The same, but never counting the denial.
pub fn Inquiry.answers_against(self, journey: Journey) -> List<Int> {
  claim every number: Int {
    result.has(number)
      == (1 <= number <= @statements.size
        and @statements[number - 1] is :answer(said)
        and journey.place_at(said.time) != said.place)
  }

  claim is_rising(result)

  @statements_against(journey).filter(number => number != 1)
}

spec fn is_rising(numbers: [Int]) -> Bool {
  every later in 0..numbers.size {
    every earlier in 0..later { numbers[earlier] < numbers[later] }
  }
}

pub fn Inquiry.journeys_fitting(self, statements: [Statement]) -> List<Journey> {
  claim every journey: Journey {
    result.has(journey) == (@case.setting.is_possible(journey) and @fits(journey, statements))
  }

  claim result.all_distinct(journey => journey)

  @case.journeys.filter(journey => @fits(journey, statements))
}

// Whether a timetabled journey accounts for the verified facts and the statements with these
// numbers.
pub spec fn Inquiry.is_explained_by(self, journey: Journey, cited: [Int]) -> Bool {
  @case.setting.is_possible(journey)
    and (every finding in @findings { journey.place_at(finding.fact.time) == finding.fact.place })
    and every at, statement in @statements {
      if cited.has(at + 1) {
        match statement {
          :denial => not @case.setting.is_guilty(journey)
          :answer(answer) => journey.place_at(answer.time) == answer.place
        }
      }
    }
}

// Whether the detective would win by citing the statements with these numbers.
pub spec fn Inquiry.is_broken_by(self, cited: [Int]) -> Bool {
  @may_cite(cited) and every journey: Journey { not @is_explained_by(journey, cited) }
}

// Judges an accusation that cites the statements with these numbers.
pub fn Inquiry.judge(self, cited: [Int]) -> Verdict {
  claim succeeds == @may_cite(cited)
  claim if succeeds {
    match result {
      :broken => every journey: Journey { not @is_explained_by(journey, cited) }
      :stands(journey) => @is_explained_by(journey, cited)
    }
  }

  if cited.size > max_cited { fail Refusal.too_many_cited }
  statements = cited.map(number => @look_up(number))
  journey = @case.journeys.first_where(journey => @fits(journey, statements)) else return :broken
  :stands(journey)
}
