import ../share/shifts { Minute }
import ./samples { opened, rest, rest_of, sample_sheet, span }
import ./sheet

const long_before = -1_000

fn offer_at(sheet: Sheet, lane: Place, start: Minute, now: Int = long_before) -> Offer {
  best_offer(opened(sheet, sheet.layout, 480, now), rest_of("bo"), lane, span(start, start + 15))
}

test "a lane that's on the relief's way costs no extra walking" {
  var sheet = sample_sheet()
  sheet.book(rest_of("jo"), rest(10, 180))
  expect offer_at(sheet, 5, 120).extra_walk == 0
  expect offer_at(sheet, 5, 30).extra_walk == 4
  expect offer_at(sheet, 1, 120).extra_walk == 4
}

test "the relief who walks least is picked, and then the one who has less to do" {
  var sheet = sample_sheet()
  sheet.set_hours("zoe", [span(0, 240)])
  expect offer_at(sheet, 4, 120) == Offer { relief: "raj", extra_walk: 2 }
  expect offer_at(sheet, 4, 60) == Offer { relief: "zoe", extra_walk: 10 }

  sheet.book(rest_of("cy"), rest(2, 30))
  sheet.book(rest_of("di"), rest(3, 200, relief: "zoe"))
  expect offer_at(sheet, 4, 120) == Offer { relief: "zoe", extra_walk: 2 }
}

test "a time with no cover says why" {
  expect offer_at(sample_sheet(), 10, 80) fails Refusal.relief_busy(_)
  expect offer_at(sample_sheet(), 10, 300) fails Refusal.nobody_on_duty
  expect offer_at(sample_sheet(), 10, 120, now: 130) fails Refusal.too_soon
}

test "if several reliefs are busy, none is singled out" {
  var sheet = sample_sheet()
  sheet.set_hours("zoe", [span(0, 240)])
  sheet.book(rest_of("cy"), rest(2, 60, relief: "zoe"))
  expect offer_at(sheet, 10, 80) fails Refusal.all_busy
}

test "a relief who is free right now gets time to come from anywhere" {
  // Lane 4 is 9 minutes from lane 10, and the relief has to be there 2 minutes early.
  expect offer_at(sample_sheet(), 4, 100, now: 89) fails Refusal.too_soon
  expect offer_at(sample_sheet(), 4, 100, now: 88).relief == "raj"
}

test "a relief who is still in the next booth needs no time to come from anywhere" {
  expect offer_at(sample_sheet(), 4, 80, now: 76).relief == "raj"
  expect offer_at(sample_sheet(), 4, 80, now: 77) fails Refusal.too_soon
}

test "a short gap in a relief's hours doesn't put them back at the office" {
  // Raj may have been waiting in lane 10 when he withdrew from these five minutes.
  var sheet = sample_sheet()
  sheet.set_hours("raj", [span(0, 100), span(105, 240)])
  expect offer_at(sheet, 1, 110, now: 100) fails Refusal.too_soon
  expect offer_at(sheet, 1, 115, now: 100).relief == "raj"
}

test "a relief whose hours haven't begun sets out from the office" {
  var sheet = sample_sheet()
  sheet.set_hours("zoe", [span(105, 240)])
  expect offer_at(sheet, 1, 110, now: 104).relief == "zoe"
  expect offer_at(sheet, 1, 110, now: 105) fails Refusal.too_soon
}
