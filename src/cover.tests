import ./inquiry { Finding }
import ./samples { ashby, barrow, calder, inquiry_with, journey_by, seen, trains }

test "the story changes to fit a finding" {
  truth = journey_by([12, 11, 14, 14])
  var inquiry = inquiry_with([seen("10:00", :station(ashby))])
  inquiry.record_finding(Finding { checked: 2, fact: seen("12:30", :station(calder)) })
  expect trains(cover_story(inquiry, truth)) == [12, 12]
}

test "a cornered suspect sticks to what was said" {
  var inquiry = inquiry_with([seen("12:00", :train(12))])
  inquiry.record_finding(Finding { checked: 2, fact: seen("12:30", :station(barrow)) })
  expect trains(cover_story(inquiry, journey_by([12, 14]))) == [12, 12]
}
