// The wording of the case and the inquiry. Paragraphs are wrapped when they're printed.
import ./clock { day_ends, day_starts }
import ./inquiry { Finding, Inquiry, Statement, Whereabouts, max_checks, max_cited, max_questions }
import ./mystery { Setting, crime_hours }
import ./railway { Railway }
import ./timetable { Place }

// As in "a, b or c".
pub fn listed(items: [Text], conjunction: Str) -> Text {
  if items.size <= 1 { return items.join("") }
  "{items[..items.size - 1].join(", ")} {conjunction} {items[items.size - 1]}"
}

// As in "statements 1, 2 and 4".
pub fn statements_listed(numbers: [Int]) -> Text {
  noun = if numbers.size == 1 { "statement" } else { "statements" }
  "{noun} {listed(numbers.sorted().map(number => "{number}"), "and")}"
}

pub fn crime_hours_listed() -> Text { listed(crime_hours.map(clock.format), "or") }

pub fn briefing(setting: Setting) -> Text {
  railway = setting.railway
  "{setting.crime} {railway.name(setting.scene)}. The station clock was striking, but nobody "
    + "counted the strokes: it was {crime_hours_listed()}. The suspect was seen at "
    + "{railway.name(setting.home)} at {clock.format(day_starts)}, was arrested at "
    + "{railway.name(setting.arrested_at)} at {clock.format(day_ends)}, and went everywhere by train."
}

pub fn rules() -> Text {
  "The suspect did it, and denies it. The detective may ask {max_questions} times where the suspect "
    + "was, and send a constable to check {max_checks} of the answers. A true answer is confirmed. A "
    + "false one finds no witness, which proves nothing, but the constable learns where the suspect "
    + "really was half an hour later.\n\n"
    + "The detective has one accusation, citing up to {max_cited} statements, and wins if no sequence "
    + "of trains could connect them with the verified facts. Changing trains takes the minutes "
    + "shown; staying aboard takes none."
}

// As in "at Ashby" or "on train 12, between Ashby and Barrow".
pub fn place(railway: Railway, seen: Whereabouts) -> Text {
  match seen.place {
    :station(station) => "at {railway.name(station)}"
    :train(train) => {
      hop = railway.timetable.hop_under_way(train, seen.time)
        else panic("only a train that's running can be named")
      "on train {train}, between {railway.name(hop.from)} and {railway.name(hop.to)}"
    }
  }
}

// As in "at Ashby" or "on train 12".
pub fn brief_place(railway: Railway, place: Place) -> Text {
  match place {
    :station(station) => "at {railway.name(station)}"
    :train(train) => "on train {train}"
  }
}

pub fn statement(setting: Setting, said: Statement) -> Text {
  match said {
    :denial => "\"I wasn't at {setting.railway.name(setting.scene)} on any of those hours.\""
    :answer(answer) => "\"At {clock.format(answer.time)} I was {place(setting.railway, answer)}.\""
  }
}

pub fn numbered_statement(inquiry: Inquiry, number: Int) -> Text {
  "  {number}. {statement(inquiry.case.setting, inquiry.statement(number))}"
}

pub fn latest_statement(inquiry: Inquiry) -> Text {
  numbered_statement(inquiry, inquiry.statements.size)
}

pub fn constables_report(inquiry: Inquiry, finding: Finding) -> Text {
  witness = if finding.fact.place is :train(_) { "a guard" } else { "a porter" }
  sighting = "{witness} saw the suspect at {clock.format(finding.fact.time)} "
    + place(inquiry.case.setting.railway, finding.fact)
  if inquiry.is_confirmation(finding) {
    "The constable confirms statement {finding.checked}: {sighting}."
  } else {
    "The constable finds no witness for statement {finding.checked}. But {sighting}."
  }
}

pub fn fact_lines(inquiry: Inquiry) -> List<Text> {
  railway = inquiry.case.setting.railway
  inquiry.verified_facts().map(fact => "  {clock.format(fact.time)} {place(railway, fact)}")
}

// Everything said and verified so far.
pub fn notebook(inquiry: Inquiry) -> Text {
  var rows: List<Text> = [briefing(inquiry.case.setting), "", "Statements"]
  for number in 1..=inquiry.statements.size {
    outcome = match inquiry.findings.first_where(finding => finding.checked == number) {
      some(finding) => if inquiry.is_confirmation(finding) {
        " (confirmed)"
      } else {
        " (no witness)"
      }
      none => ""
    }

    rows.push(numbered_statement(inquiry, number) + outcome)
  }

  (rows + ["Verified facts"] + fact_lines(inquiry)).join("\n")
}
