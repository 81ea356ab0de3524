import ./samples { ashby, at, barrow, calder, inquiry_with, seen, small_case, trains }

test "statements that no trains connect break the alibi, but only if they're cited" {
  inquiry = inquiry_with([seen("11:30", :station(calder)), seen("12:30", :station(ashby))])
  expect inquiry.judge([2, 3]) == :broken
  expect inquiry.judge([1, 2]) is :stands(journey) and trains(journey) == [10, 10]
  expect inquiry.judge([1, 3]) is :stands(journey) and trains(journey) == [14, 14]
  expect inquiry.judge([]) is :stands(_)
}

test "an answer that puts the suspect at the scene on the hour contradicts the denial" {
  inquiry = inquiry_with([seen("11:30", :station(barrow))])
  expect inquiry.judge([2]) is :stands(_)
  expect inquiry.judge([1, 2]) == :broken  // The only way there arrives before 11:00.
}

test "verified facts count without being cited" {
  var inquiry = inquiry_with([seen("12:00", :train(12))])
  expect inquiry.judge([2]) is :stands(_)
  inquiry.record_finding(Finding { checked: 2, fact: seen("12:30", :station(ashby)) })
  expect inquiry.judge([2]) == :broken
  expect inquiry.judge([]) is :stands(_)
}

test "one minute too few to change trains breaks an alibi" {
  change = each(10, 11)
  var inquiry = Inquiry.new(small_case(change))
  inquiry.record_answer(seen("11:30", :station(ashby)))
  inquiry.record_answer(seen("12:00", :station(barrow)))  // Train 12 got in at 11:55.
  inquiry.record_answer(seen("12:30", :station(ashby)))   // Train 11 left at 12:05.
  expect (inquiry.judge([2, 3, 4]) == :broken) == (change == 11)
}

test "six questions, each about a different half hour of the day" {
  var inquiry = inquiry_with([seen("09:30", :station(ashby))])
  expect inquiry.record_answer(seen("09:30", :station(barrow))) fails :already_asked
  expect inquiry.question_refusal(at(each("09:00", "12:15", "17:00"))) == :bad_time
  for time in ["10:00", "11:00", "12:00", "13:00", "16:30"] {
    inquiry.record_answer(seen(time, :station(ashby)))
  }

  expect inquiry.record_answer(seen("14:00", :station(ashby))) fails :no_questions_left
}

test "two checks, each of a different answer" {
  fact = seen("10:00", :station(ashby))
  var inquiry = inquiry_with([fact, seen("10:30", :station(ashby)), seen("11:00", :train(10))])
  expect inquiry.answer_to_check(1) fails :denial_checked
  expect inquiry.answer_to_check(each(Int.min_value(), 0, 5)) fails :no_such_statement
  inquiry.record_finding(Finding { checked: 2, fact })
  expect inquiry.answer_to_check(2) fails :already_checked
  inquiry.record_finding(Finding { checked: 3, fact })
  expect inquiry.record_finding(Finding { checked: 4, fact }) fails :no_checks_left
}

test "an accusation cites up to three statements that were made" {
  inquiry = inquiry_with(["10:00", "10:30", "11:00"].map(time => seen(time, :station(ashby))))
  expect inquiry.judge([1, 2, 3, 4]) fails :too_many_cited
  expect inquiry.judge([1, 5]) fails :no_such_statement
}
