import ./samples { sheet_of }

fn at(text: Str) -> Moment { time.parse(text) else panic("not a time") }

test "the small hours belong to the night that began the day before" {
  expect shift_at("UTC", at("2027-03-01T05:59:59Z")) == sheet_of("2027-02-28", :night)
  expect shift_at("UTC", at("2027-03-01T06:00:00Z")) == sheet_of("2027-03-01", :morning)
  expect shift_at("UTC", at("2027-03-01T14:00:00Z")) == sheet_of("2027-03-01", :afternoon)
  expect shift_at("America/Chicago", at("2027-03-01T09:00:00Z")) == sheet_of("2027-02-28", :night)
}

test "a shift opens 14 days ahead, and ends on the minute" {
  morning = sheet_of("2027-03-15", :morning)
  expect shift_time("UTC", morning, at("2027-03-01T05:59:59Z")).stage() is :too_far_ahead
  expect shift_time("UTC", morning, at("2027-03-01T06:00:00Z")).stage() is :coming
  expect shift_time("UTC", morning, at("2027-03-15T05:59:30Z")).now == -1
  expect shift_time("UTC", morning, at("2027-03-15T13:59:59Z")).stage() is :under_way
  expect shift_time("UTC", morning, at("2027-03-15T14:00:00Z")).stage() is :ended
}

test "a night is an hour shorter or longer when the clocks change" {
  now = at("2027-03-01T09:00:00Z")
  spring = shift_time("America/Chicago", sheet_of("2027-03-13", :night), now).timeline
  expect spring.marks(60).map(minute => spring.clock(minute)).join(" ")
    == "22:00 23:00 00:00 01:00 03:00 04:00 05:00"

  fall = shift_time("America/Chicago", sheet_of("2027-11-06", :night), now).timeline
  expect fall.marks(60).map(minute => fall.clock(minute)).join(" ")
    == "22:00 23:00 00:00 01:00 01:00 (2nd) 02:00 03:00 04:00 05:00"
}

test "any moment falls in the shift that's said to be under way" (minutes: u32) {
  zone_name = each("UTC", "America/Chicago", "Australia/Lord_Howe", "Asia/Kathmandu")
  now = at("2027-01-01T00:00:00Z") + 1m * (Int(minutes) % 2_000_000)
  expect shift_time(zone_name, shift_at(zone_name, now), now).stage() is :under_way
}

test "the calendar's first and last shifts can be looked at" {
  id = each(sheet_of("0000-01-01", :morning), sheet_of("9999-12-31", :night))
  expect shift_time("Pacific/Apia", id, at("2027-03-01T09:00:00Z")).timeline.length == 480
}

test "the two halves of a repeated hour can be told apart" {
  fall = timeline_of("America/Chicago", sheet_of("2027-11-06", :night))
  expect fall.clock(195) == "01:15" and fall.clock(255) == "01:15 (2nd)"
}

test "a night whose first hour is skipped begins at the time on the wall" {
  expect timeline_of("Pacific/Easter", sheet_of("2027-09-04", :night)).clock(0) == "23:00"
}

test "in every zone, a sheet's time is the one on the wall, and names just one moment" {
  for zone_name in tzdata.names() {
    plaza_zone = load(zone_name)
    var change = at("2027-01-01T00:00:00Z")
    for _ in 0..2 {
      change = plaza_zone.next_change(change) else break
      var shown = Set<(SheetId, Text)>()
      for quarter in -40..40 {
        now = change + 15m * quarter
        id = shift_at(zone_name, now)
        shift = shift_time(zone_name, id, now)
        clock = shift.timeline.clock(shift.now)
        expect clock.starts_with(plaza_zone.format("%H:%M", now)) and not shown.has((id, clock))
        shown.add((id, clock))
      }
    }
  }
}
