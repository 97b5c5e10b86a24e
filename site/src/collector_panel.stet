// What a collector does on a sheet.
import ../../src/board { Board, BoardLane }
import ../../src/lanes

pub view CollectorPanel(board: Board, collector: Str, lane: BoardLane?) {
  <section class="card panel" aria-label="Breaks">
    if lane is some(own) {
      <div class="row">
        <h2>"Lane {own.number}"</h2>
        <button class="ghost small end" on.click={await Server.lanes.leave(board.id, collector)}>
          "Leave the lane"
        </button>
      </div>
    } else {
      <h2>"Which lane are you working?"</h2>
      <LaneButtons board={board} collector={collector}/>
    }
  </section>
}

view LaneButtons(board: Board, collector: Str) {
  live empty_lanes = board.lanes.filter(lane => lane.collector is none)

  <div class="row">
    for lane in @empty_lanes {
      <button on.click={await Server.lanes.take_lane(board.id, collector, lane.number)}>
        "Lane {lane.number}"
      </button>
    }
    if @empty_lanes.is_empty() {
      <p class="muted">"Every lane has a collector. If one is wrong, tell the supervisor."</p>
    }
  </div>
}
