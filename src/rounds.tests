import ./sheet { rest, rest_of, sample_sheet, span }

test "a route leaves each place just in time, and ends at the office" {
  var sheet = sample_sheet()
  sheet.book(rest_of("jo"), rest(10, 25))
  expect legs(sheet, "raj") == [
    Leg { from: office, to: 10, leaves: 9, arrives: 23, stop: rest_of("jo") },
    Leg { from: 10, to: 3, leaves: 48, arrives: 58, stop: rest_of("ann") },
    Leg { from: 3, to: office, leaves: 77, arrives: 81, stop: none },
  ]
  expect walking(sheet, "raj") == 28 and walking(sheet, "mia") == 0
}

test "a relief goes back to the office between two spans of hours" {
  var sheet = sample_sheet()
  sheet.set_hours("raj", [span(0, 120), span(180, 240)])
  sheet.book(rest_of("bo"), rest(4, 200))
  expect walking(sheet, "raj") == 4 + 4 + 5 + 5
}
