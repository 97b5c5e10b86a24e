// Places the shifts in real time, by the plaza's time zone.
import time
import tzdata
import zone { LocalTime, Zone }
import ../share/shifts { ClockChange, Minute, SheetId, Shift, Timeline }

pub const days_ahead = 14

pub type Stage = too_far_ahead | coming | under_way | ended

// One shift, as it stands at some moment. `now` is the minute of the shift that this falls in. It's
// negative before the shift, and goes on past its length afterward.
pub data ShiftTime { timeline: Timeline, now: Int }

pub fn ShiftTime.stage(self) -> Stage {
  if @now >= @timeline.length { return :ended }
  if @now >= 0 { return :under_way }
  if @now >= -days_ahead * 24 * 60 { :coming } else { :too_far_ahead }
}

pub fn shift_time(zone_name: Str, id: SheetId, now: Moment) -> ShiftTime {
  starts = start_of(load(zone_name), id)
  ShiftTime { timeline: timeline_of(zone_name, id), now: minutes_between(starts, now) }
}

pub fn timeline_of(zone_name: Str, id: SheetId) -> Timeline {
  plaza_zone = load(zone_name)
  starts = start_of(plaza_zone, id)
  ends = id.next().map(next => start_of(plaza_zone, next)) else starts + 8h

  // A few countries have skipped or repeated a whole day, which no sheet could show.
  length = Minute.of(minutes_between(starts, ends)) else 480
  Timeline { shift: id.shift, length, change: clock_change(plaza_zone, id.shift, starts, ends) }
}

// Returns the shift that's being worked at this moment.
pub fn shift_at(zone_name: Str, now: Moment) -> SheetId {
  wall = load(zone_name).to_local(now)
  morning = SheetId { day: wall.date, shift: :morning }
  match Shift.all.last_where(shift => shift.first_hour <= wall.time.hour) {
    some(shift) => SheetId { day: wall.date, shift }
    none => morning.previous() else morning
  }
}

// As in "Mon 09:05".
pub fn stamp(zone_name: Str, at: Moment) -> Text { load(zone_name).format("%a %H:%M", at) }

fn load(zone_name: Str) -> Zone {
  tzdata.load(zone_name) else panic("a zone is checked before it's saved")
}

fn start_of(plaza_zone: Zone, id: SheetId) -> Moment {
  hour = time.TimeOfDay.of(id.shift.first_hour, 0, 0) else panic("shifts start on a real hour")
  match plaza_zone.to_moment(LocalTime { date: id.day, time: hour }) {
    :unique(moment) | :ambiguous(moment, _) | :skipped(_, moment) => moment
  }
}

fn clock_change(plaza_zone: Zone, shift: Shift, starts: Moment, ends: Moment) -> ClockChange? {
  // The clocks may skip the very hour at which the shift would have begun.
  wall = plaza_zone.to_local(starts).time
  skipped = ((Int(wall.hour) - shift.first_hour) * 60 + wall.minute).floor_mod(24 * 60)
  if skipped > 0 { return ClockChange { at: 0, by: skipped } }

  moment = try plaza_zone.next_change(starts)
  if moment > ends { return none }
  seconds = plaza_zone.offset_at(moment).seconds - plaza_zone.offset_at(starts).seconds
  ClockChange { at: minutes_between(starts, moment), by: seconds / 60 }
}

fn minutes_between(from: Moment, to: Moment) -> Int { (to.ms() - from.ms()).floor_div(60_000) }
