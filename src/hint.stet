// What `hint` tells the suspect: the story that the computer would keep to in their place.
import ./clock { Minute }
import ./cover { cover_story }
import ./inquiry { Inquiry }
import ./narration
import ./railway_text { itinerary }
import ./suspect
import ./timetable { Journey }

pub fn text(inquiry: Inquiry, truth: Journey, time: Minute) -> Text {
  railway = inquiry.case.setting.railway
  story = cover_story(inquiry, truth)
  "{heading(inquiry, story)}\n{itinerary(railway, story)}\n"
    + "That would put you {narration.place(railway, suspect.answer(inquiry, truth, time))}."
}

// The questions go on after a story has become impossible, if three statements can't show it.
fn heading(inquiry: Inquiry, story: Journey) -> Text {
  var left_out = List<Text>()
  numbers = inquiry.statements_against(story)
  if not numbers.is_empty() { left_out.push(narration.statements_listed(numbers)) }
  for finding in inquiry.findings {
    if not finding.fact.fits(story) {
      left_out.push("the sighting at {clock.format(finding.fact.time)}")
    }
  }

  if left_out.is_empty() { return "You could say that you made this journey:" }
  "No journey fits all that's been said and verified. "
    + "This one leaves out {narration.listed(left_out, "and")}:"
}
