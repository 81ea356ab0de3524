// An inquiry together with the secret that it's about. The real journey is kept here, and only
// `revise_journey` changes it. The computer detective and the Sergeant are given just the Inquiry,
// so they learn of the journey only through the constable's findings.
import ./clock { Minute, half_hour }
import ./inquiry { Finding, Inquiry, Verdict, Whereabouts }
import ./mystery { Case }
import ./theory
import ./timetable { Journey }

pub type Role = suspect | detective

pub type Duel { pub readonly inquiry: Inquiry, pub readonly truth: Journey }
  // The real journey is one that the trains allow, and it takes in the crime.
  claim @inquiry.case.setting.is_possible(@truth) and @inquiry.case.setting.is_guilty(@truth)
  // Every verified fact is true.
  claim every finding in @inquiry.findings {
    @truth.place_at(finding.fact.time) == finding.fact.place
  }
  // An answer finds no witness only if it's false.
  claim @inquiry.unwitnessed_are_false_on(@truth)

// The Sergeant never rules out the real hour, nor says that it needs more lies than were told.
pub proof fn Duel.theories_allow_the_truth(self, hour: Minute) {
  require @truth.place_at(hour) == :station(@inquiry.case.setting.scene)

  claim theory.simplest(@inquiry, hour) is some(shown)
    and shown.lies.size <= @inquiry.answers_against(@truth).size
}

// `cited` is empty if the detective let the suspect go.
pub data Ending { inquiry: Inquiry, truth: Journey, cited: List<Int>, verdict: Verdict }

pub fn Duel.new(take case: Case, take truth: Journey) -> Duel {
  require case.journeys.has(truth) and case.setting.is_guilty(truth)
  proved require case.setting.is_possible_and_guilty(truth)

  // Nothing about the truth goes into the record.
  claim identical(result.inquiry, Inquiry.new(case)) and result.truth == truth

  Duel { inquiry: Inquiry.new(case), truth }
}

pub fn Duel.record_answer(edit self, answer: Whereabouts) {
  claim succeeds == (old @inquiry).may_ask(answer.time)
  claim @inquiry.statements
    == if fails { old @inquiry.statements } else { old @inquiry.statements + [:answer(answer)] }
  claim @inquiry.findings == old @inquiry.findings and @is_same_mystery_as(old self)

  @inquiry.record_answer(answer)
}

// Puts another real journey behind the same record. What the constable has reported has to stay
// true.
pub fn Duel.revise_journey(edit self, truth: Journey) {
  proved require @inquiry.could_be_real(truth)

  // No question is spent, and no answer or finding is lost or changed.
  claim identical(@inquiry, old @inquiry) and @truth == truth

  // The same journey again leaves no trace.
  claim if truth == old @truth { identical(self, old self) }

  @truth = truth
}

// No question or check changes the case or the real journey.
pub spec fn Duel.is_same_mystery_as(self, other: Duel) -> Bool {
  identical(@inquiry.case, other.inquiry.case) and @truth == other.truth
}

// Sends the constable to check an answer. A true one is confirmed. A false one finds no witness,
// and the constable picks up the real trail half an hour later.
pub fn Duel.check(edit self, number: Int) -> Finding {
  claim succeeds == (old @inquiry).may_check(number)
  claim if succeeds {
    result.checked == number
      and @inquiry.statements[number - 1] is :answer(said)
      and if @truth.place_at(said.time) == said.place {
        result.fact == said
      } else {
        result.fact.time == said.time + 30
          and result.fact.place == @truth.place_at(result.fact.time)
      }
  }

  // That one fact is all that the record gains, and a refused check costs nothing.
  claim @inquiry.findings
    == if fails { old @inquiry.findings } else { old @inquiry.findings + [result] }
  claim @inquiry.statements == old @inquiry.statements and @is_same_mystery_as(old self)

  answer = @inquiry.answer_to_check(number)
  time = if answer.fits(@truth) { answer.time } else { answer.time + half_hour }
  finding = Finding { checked: number, fact: Whereabouts { time, place: @truth.place_at(time) } }
  @inquiry.record_finding(finding)
  finding
}

pub fn Duel.accuse(self, cited: [Int]) -> Ending {
  claim succeeds == @inquiry.may_cite(cited)
  claim if succeeds {
    result.verdict == @inquiry.judge(cited)
      and result.truth == @truth
      and result.cited == cited
      and identical(result.inquiry, @inquiry)
  }

  // The truth convicts nobody: an alibi is broken only if a cited statement is a lie.
  claim if succeeds and result.verdict is :broken {
    any at, statement in @inquiry.statements {
      cited.has(at + 1) and not statement.fits(@inquiry.case.setting, @truth)
    }
  }

  verdict = @inquiry.judge(cited)
  Ending { inquiry: @inquiry, truth: @truth, cited, verdict }
}

pub fn Duel.release(self) -> Ending {
  claim result.verdict is :stands(_) and identical(result, @accuse([]))

  @accuse([]) catch _ { panic("citing nothing is always allowed") }
}
