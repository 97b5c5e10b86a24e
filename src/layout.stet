// The plaza's lanes, and how long it takes to walk between them. They lie in one line, which begins
// at the office, so a walk crosses every lane between its two ends.

// A form shows the message that follows each `where`.
pub type Crossing = Int where 1 <= it <= 15, "Enter 1 to 15 minutes."
pub type SwapMinutes = Int where 1 <= it <= 10, "Enter 1 to 10 minutes."
pub type LaneLabel = Text where it.char_count() <= 20, "Keep it to 20 characters."

// `crossing` is the walk to this booth from the one before it, or from the office for the first.
pub data Lane { label: LaneLabel = "", crossing: Crossing = 1 }

pub type Lanes = List<Lane> where 1 <= it.size <= 30, "A plaza has 1 to 30 lanes."

// `swap` is how long it takes to swap cash drawers, which is done at both ends of a break.
pub data Layout { lanes: Lanes, swap: SwapMinutes }

// A lane's number, counting from 1, or else the office.
pub type Place = Int where 0 <= it <= 30

pub const office: Place = 0

pub fn Layout.last_lane(self) -> Place { @lanes.size }
pub fn Layout.has_lane(self, place: Place) -> Bool { 1 <= place <= @lanes.size }

// Returns the minutes that it takes to walk from one place to another.
pub fn Layout.walk(self, from: Place, to: Place) -> Int {
  // The sheet's rules and its code both call this, so only these would notice a mistake in it.
  claim if from <= to <= @lanes.size { result == @lanes[from..to].sum(crossing_of) }
  claim if to <= from <= @lanes.size { result == @lanes[to..from].sum(crossing_of) }

  (@distance_from_office(to) - @distance_from_office(from)).abs()
}

// Whether a swap takes just as long as in the other layout, and no crossing takes longer.
pub fn Layout.is_as_quick_as(self, other: Layout) -> Bool {
  for i in 0..min(@lanes.size, other.lanes.size) {
    if @lanes[i].crossing > other.lanes[i].crossing { return false }
  }

  @swap == other.swap
}

// Gives the slower times: these lanes, with each crossing and the swap at the longer of its time
// here and at the plaza.
pub fn Layout.slowed_to(self, plaza: Layout) -> Layout {
  // Rules and code both call this too.
  claim result.swap == max(@swap, plaza.swap) and result.lanes.size == @lanes.size
  claim every i in 0..@lanes.size {
    result.lanes[i].crossing == max(@lanes[i].crossing, plaza.lanes.get(i)?.crossing else 1)
  }

  var lanes = copy @lanes
  for i in 0..min(lanes.size, plaza.lanes.size) {
    lanes[i].crossing = max(lanes[i].crossing, plaza.lanes[i].crossing)
  }

  Layout { lanes, swap: max(@swap, plaza.swap) }
}

// So whatever fits the slower times fits both the shift's own and the plaza's.
pub proof fn no_walk_is_quicker(own: Layout, plaza: Layout, from: Place, to: Place) {
  require from <= own.lanes.size and to <= own.lanes.size
  decreases from + to
  claim own.slowed_to(plaza).walk(from, to) >= own.walk(from, to)
  claim if from <= plaza.lanes.size and to <= plaza.lanes.size {
    own.slowed_to(plaza).walk(from, to) >= plaza.walk(from, to)
  }

  if from < to { no_walk_is_quicker(own, plaza, from, to - 1) }
  if to < from { no_walk_is_quicker(own, plaza, from - 1, to) }
}

fn Layout.distance_from_office(self, place: Place) -> Int {
  @lanes[..min(place, @lanes.size)].sum(crossing_of)
}

fn crossing_of(lane: Lane) -> Int { lane.crossing }

// Five lanes run each way, with a tunnel under the median between them.
pub fn usual_layout() -> Layout {
  north = [2, 1, 1, 1, 1].map(crossing => Lane { label: "Northbound", crossing })
  south = [4, 1, 1, 1, 1].map(crossing => Lane { label: "Southbound", crossing })
  Layout { lanes: north + south, swap: 2 }
}

test "a walk crosses every lane in between, in either direction" {
  layout = usual_layout()
  expect layout.walk(3, 3) == 0 and layout.walk(3, 4) == 1
  expect layout.walk(5, 6) == 4 and layout.walk(6, 5) == 4
  expect layout.walk(office, 1) == 2 and layout.walk(10, office) == 14
}
