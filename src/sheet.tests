// These use the usual layout, where a swap takes 2 minutes. From the office, lanes 1 to 10 are 2,
// 3, 4, 5, 6, 10, 11, 12, 13 and 14 minutes away.
import ./samples { meal_of, rest, rest_of, sample_sheet, span }

test "a break next door fits where one at the far end doesn't" {
  var sheet = sample_sheet()
  expect sheet.book(rest_of("jo"), rest(10, each(80, 88))) fails Refusal.relief_busy(_)
  expect sheet.book(rest_of("bo"), rest(4, 79)) fails Refusal.relief_busy(_)
  sheet.book(rest_of("bo"), rest(4, 80))
}

test "a relief needs time to get to the break after a new one" {
  var sheet = sample_sheet()
  expect sheet.book(rest_of("jo"), rest(10, 32)) fails Refusal.relief_busy(_)
  sheet.book(rest_of("jo"), rest(10, 31))
}

test "a relief's hours include the walk from the office and back" {
  var sheet = sample_sheet()
  expect sheet.book(rest_of("jo"), rest(10, each(15, 210))) fails Refusal.off_duty
  expect sheet.book(rest_of("jo"), rest(10, 120, relief: "nobody")) fails Refusal.off_duty
  sheet.book(rest_of("jo"), rest(10, each(16, 209)))
}

test "a second relief doesn't give a lane or a collector two breaks at once" {
  var sheet = sample_sheet()
  sheet.set_hours("mia", [span(0, 240)])
  expect sheet.book(rest_of("bo"), rest(3, 78, relief: "mia")) fails Refusal.overlaps(_)
  expect sheet.book(meal_of("ann"), rest(5, 60, relief: "mia")) fails Refusal.overlaps(_)
  sheet.book(rest_of("bo"), rest(4, 60, relief: "mia"))
  expect sheet.away_at(60) == 2 and sheet.away_at(75) == 0
}

test "a break can move onto part of its own time, and stays put if a move is refused" {
  var sheet = sample_sheet()
  sheet.book(rest_of("ann"), rest(3, 65))
  expect sheet.book(rest_of("ann"), rest(3, 300)) fails Refusal.off_duty
  expect sheet.breaks.values() == [rest(3, 65)]
}

test "a relief can give up any hours but those that they've promised" {
  var sheet = sample_sheet()
  too_short = each(span(55, 81), span(54, 80))
  expect sheet.set_hours("raj", [too_short]) fails Refusal.promised(_)
  sheet.set_hours("raj", [span(54, 81)])
  sheet.cancel(rest_of("ann"))
  sheet.set_hours("raj", [])
  expect sheet.hours.is_empty()
}

test "a new layout can't strand a break, or take away a lane that's in use" {
  var sheet = sample_sheet(), slower = layout.usual_layout(), shorter = layout.usual_layout()
  sheet.book(rest_of("bo"), rest(4, 80))
  sheet.post("jo", 10)
  slower.lanes[3].crossing = 2
  shorter.lanes = shorter.lanes[..9]
  expect sheet.set_layout(slower) fails Refusal.stranded(_)
  expect sheet.set_layout(shorter) fails Refusal.lane_in_use(10)

  sheet.cancel(rest_of("bo"))
  sheet.set_layout(slower)
}
