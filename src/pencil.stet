// The unclaimed breaks of a sheet, penciled in on top of it. A planner asks for openings far more
// often than `cover` could answer. So `cover` is asked once which reliefs could take each break at
// each time, and from then on the penciled breaks only have to fit each other.
import ../share/allowance { BreakId, BreakKind }
import ../share/shifts { longest_shift, Span, step }
import ../share/spacing { longest_stretch, Spacing, Window }
import ./board { Booking }
import ./breaks { span_from }
import ./cover
import ./layout { office, Place }
import ./open_sheet { OpenSheet }
import ./sheet { Break, Sheet }

const columns = longest_shift / step

// An unclaimed break. Needs and reliefs are known by their places in the pencil's lists.
pub data Need {
  id: BreakId,
  lane: Place,
  position: Int,  // in minutes from the office
  window: Window,
  siblings: List<Int>,  // its collector's other needs
  claimed: List<Span>,  // their breaks that are already on the sheet
  has_claimed_rest: Bool,
  can_cover: List<[Bool; columns]>,  // by relief, with nothing penciled in
}

pub data Spot { start: Int, relief: Int }

// A spot that's open, with the relief whom the sheet would pick for that time.
pub data Choice { spot: Spot, extra_walk: Int, workload: Int }

// A relief has to be at `position` by the minute `due`, and may leave at `free`. Their hours begin
// and end with a visit to the office.
data Visit { due: Int, free: Int, position: Int }

data Route { visits: List<Visit>, workload: Int }

pub type Pencil {
  pub readonly needs: Frozen<List<Need>>,
  pub readonly spots: List<Spot?>,  // by need
  pub readonly shift_length: Int,
  reliefs: Frozen<List<Text>>,
  routes: List<Route>,  // by relief
  room: List<Int>,      // how many more the caps allow to be away, by column
  swap: Int,
  gap: Int,
}

pub fn Pencil.new(open: OpenSheet, spacing: Spacing) -> Pencil {
  (sheet, reliefs) = (open.sheet, open.sheet.hours.keys().sorted())
  collectors = sheet.posts.keys().sorted_by(collector => sheet.posts[collector])
  unclaimed = collectors
    .flat_map(collector => BreakKind.all.map(kind => BreakId { collector, kind }))
    .filter(id => not sheet.breaks.has(id))
  Pencil {
    needs: Frozen.of(unclaimed.map(id => need_of(open, spacing, id, unclaimed, reliefs))),
    spots: unclaimed.map(_ => none),
    shift_length: open.time.timeline.length,
    routes: reliefs.map(relief => route_of(open, relief)),
    reliefs: Frozen.of(reliefs),
    room: List.filled_by(columns, column => room_in(sheet, column, unclaimed.size)),
    swap: open.slower.swap,

    // A collector's drawer swaps can't overlap, however short the gap is.
    gap: max(spacing.gap, 2 * open.slower.swap),
  }
}

fn need_of(
  open: OpenSheet,
  spacing: Spacing,
  id: BreakId,
  unclaimed: [BreakId],
  reliefs: [Text],
) -> Need {
  (lane, claimed) = (open.sheet.posts[id.collector], open.sheet.siblings(id))
  var can_cover = reliefs.map(_ => [false; columns])
  for start in open.time.timeline.marks(step) {
    span = span_from(open, id, start) else continue
    if claimed.any((_, held) => not spacing.keeps_gap(held.span, span)) { continue }
    cover.check_time(open, id, lane, span) catch _ { continue }
    for i, relief in reliefs {
      _ = cover.offer(open, id, Break { lane, span, relief }) catch _ { continue }
      can_cover[i][start / step] = true
    }
  }

  var siblings = List<Int>()
  for i, other in unclaimed {
    if other.collector == id.collector and other != id { siblings.push(i) }
  }

  Need {
    id,
    lane,
    position: open.slower.walk(office, lane),
    window: spacing.window(id.kind),
    siblings,
    claimed: claimed.map((_, held) => held.span),
    has_claimed_rest: claimed.any((other, _) => other.kind != :meal),
    can_cover,
  }
}

fn route_of(open: OpenSheet, relief: Str) -> Route {
  covered = open.sheet.breaks.values().filter(held => held.relief == relief)
  var visits = List<Visit>()
  for hours in open.sheet.hours_of(relief) {
    visits.push(Visit { due: hours.from, free: hours.from, position: 0 })
    for held in covered.filter(it => hours.has(it.span.from)).sorted_by(it => it.span.from) {
      (due, free) = (held.arrival(open.slower), held.release(open.slower))
      visits.push(Visit { due, free, position: open.slower.walk(office, held.lane) })
    }

    visits.push(Visit { due: hours.to, free: hours.to, position: 0 })
  }

  Route { visits, workload: covered.size }
}

// Where there's no cap, there's room for all that are `wanted`.
fn room_in(sheet: Sheet, column: Int, wanted: Int) -> Int {
  var room = wanted
  for minute in column * step..(column + 1) * step {
    for cap in sheet.caps {
      if cap.span.has(minute) { room = min(room, cap.limit - sheet.away_at(minute)) }
    }
  }

  room
}

// Lists the open times that keep the gap, for a need that isn't penciled in. The earliest is first.
pub fn Pencil.choices(self, index: Int) -> List<Choice> {
  need = @needs[index]
  minutes = need.id.kind.minutes
  is_clear = @clear_columns(need)
  var best: [Choice?; columns] = [none; columns]
  for relief, route in @routes {
    for i in 1..route.visits.size {
      (last, next) = (route.visits[i - 1], route.visits[i])
      (there, onward) =
        ((need.position - last.position).abs(), (next.position - need.position).abs())
      extra_walk = there + onward - (next.position - last.position).abs()
      (earliest, latest) = (last.free + there + @swap, next.due - onward - @swap - minutes)
      for column in earliest.ceil_div(step)..=latest.floor_div(step) {
        if not is_clear[column] or not need.can_cover[relief][column] { continue }
        if best[column] is some(it)
            and (it.extra_walk, it.workload) <= (extra_walk, route.workload) {
          continue
        }

        best[column] = Choice {
          spot: Spot { start: column * step, relief },
          extra_walk,
          workload: route.workload,
        }
      }
    }
  }

  best.filter_map(it => it)
}

// Says at which columns a need could start, for all that the caps and its penciled siblings care.
fn Pencil.clear_columns(self, need: Need) -> [Bool; columns] {
  minutes = need.id.kind.minutes
  var is_clear = [false; columns], clear_minutes = 0
  for column in reverse 0..columns {
    clear_minutes = if @room[column] > 0 { clear_minutes + step } else { 0 }
    is_clear[column] = clear_minutes >= minutes
  }

  for sibling in need.siblings {
    span = @span_of(sibling) else continue
    for column in 0..columns {
      if span.from - @gap - minutes < column * step < span.to + @gap { is_clear[column] = false }
    }
  }

  is_clear
}

// `spot` has to be one of the need's choices.
pub fn Pencil.put(edit self, index: Int, spot: Spot) {
  visit = @visit_for(index, spot)
  edit route = @routes[spot.relief]
  route.visits.insert(route.visits.count(it => it.due < visit.due), visit)
  route.workload += 1
  @change_room(index, spot, -1)
  @spots[index] = spot
}

pub fn Pencil.erase(edit self, index: Int) {
  spot = @spots[index].take() else return
  visit = @visit_for(index, spot)
  edit route = @routes[spot.relief]
  route.visits.retain(it => it != visit)
  route.workload -= 1
  @change_room(index, spot, 1)
}

fn Pencil.visit_for(self, index: Int, spot: Spot) -> Visit {
  need = @needs[index]
  Visit {
    due: spot.start - @swap,
    free: spot.start + need.id.kind.minutes + @swap,
    position: need.position,
  }
}

fn Pencil.change_room(edit self, index: Int, spot: Spot, change: Int) {
  for minute in spot.start..spot.start + @needs[index].id.kind.minutes by step {
    @room[minute / step] += change
  }
}

fn Pencil.span_of(self, index: Int) -> Span? {
  start = (try @spots[index]).start
  Span { from: start, to: start + @needs[index].id.kind.minutes }
}

// Lists the breaks of a need's collector, whether they're claimed or penciled in.
pub fn Pencil.collectors_breaks(self, index: Int) -> List<Span> {
  need = @needs[index]
  var spans = copy need.claimed
  if @span_of(index) is some(span) { spans.push(span) }
  for sibling in need.siblings {
    if @span_of(sibling) is some(span) { spans.push(span) }
  }

  spans
}

// The minutes that all the reliefs walk.
pub fn Pencil.walking(self) -> Int {
  var minutes = 0
  for route in @routes {
    for i in 1..route.visits.size {
      minutes += (route.visits[i].position - route.visits[i - 1].position).abs()
    }
  }

  minutes
}

pub fn Pencil.booking(self, index: Int) -> Booking? {
  (need, relief) = (@needs[index], @reliefs[(try @spots[index]).relief])
  Booking { id: need.id, lane: need.lane, span: try @span_of(index), relief }
}
