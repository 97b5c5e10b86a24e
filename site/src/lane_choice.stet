// Taking a lane, changing it and leaving it.
import icons { Icon }
import widgets/dialog
import widgets/menus
import ../../src/board { Board, BoardLane }
import ../../src/lanes

fn empty_lanes(board: Board) -> List<BoardLane> {
  board.lanes.filter(lane => lane.collector is none)
}

pub view LaneButtons(board: Board, collector: Str) {
  <div class="row">
    for lane in empty_lanes(board) {
      <button on.click={await Server.lanes.take_lane(board.id, collector, lane.number)}>
        "Lane {lane.number}"
      </button>
    }
    if empty_lanes(board).is_empty() {
      <p class="muted">
        "Every lane has a collector. If one is wrong, the supervisor can change it."
      </p>
    }
  </div>
}

pub view LaneMenu(board: Board, collector: Text, lane: BoardLane) {
  action move_to(number: Int) {
    skip if running

    await Server.lanes.take_lane(board.id, collector, number)
  }

  action leave() {
    skip if running

    (id, who) = (board.id, collector)
    detail = "Any breaks that haven't begun are given back."
    if await dialog.confirm(
      "Leave lane {lane.number}?",
      detail: detail,
      accept: "Leave it",
      is_destructive: true,
    ) {
      await Server.lanes.leave(id, who)
    }
  }

  <menus.Menu aria-label="Lane {lane.number}, change" class="lane-menu">
    view label() {
      "Lane {lane.number}"
      <Icon name={icons.chevron_down}/>
    }
    for other in empty_lanes(board) {
      <menus.MenuItem on.click={move_to(other.number)}>
        "Move to lane {other.number}"
      </menus.MenuItem>
    }
    <menus.MenuItem on.click={leave()}>"Leave the lane"</menus.MenuItem>
  </menus.Menu>
}
