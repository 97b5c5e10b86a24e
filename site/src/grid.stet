// The grid of lanes against time. Its lines are in walking order, starting from the office.
import icons { Icon }
import ../../src/board { Board, BoardLane }
import ./grid_away { AwayLine, CapBands }
import ./grid_breaks { BreakBlock, initials }
import ./grid_openings { Openings, WindowBand }
import ./grid_parts { Line, Placed }
import ./grid_rounds { ReliefLines, Routes }
import ./picking { picker }

// In pixels. A finger needs wider columns than a mouse does.
const narrow_minute_width = 3

pub view Grid(board: Board, picker: picker) {
  // Where the shift doesn't fit, the grid scrolls to the time that's chosen, or else to the
  // present.
  task scroll_sideways {
    restart on picker.scroll_target

    minute = picker.scroll_target else if board.stage is :under_way { board.now } else { 0 }
    Window.scroll("grid", max(0, minute - 20) * narrow_minute_width, 0)
  }

  <div
    id="grid"
    class="sheet"
    style.--narrow-minute-width="{narrow_minute_width}px"
    role="region"
    aria-label="Lanes against time"
    tabindex="0"
  >
    <div class="lines" style.--length="{board.timeline.length}">
      <Ruler board={board}/>
      if picker.kind is not none {
        <Line class="windows">
          view label() { "Window" }
          <WindowBand board={board} picker={picker}/>
        </Line>
      }
      <div class="plaza">
        <Line class="office">
          view label() {
            <Icon name={icons.building}/>
            "Office"
          }
        </Line>
        for lane in board.lanes {
          <LaneLine board={board} lane={lane} picker={picker}/>
        }
        <CapBands board={board}/>
        <Routes board={board}/>
      </div>
      <AwayLine board={board}/>
      <ReliefLines board={board}/>
      if board.stage is :under_way {
        <div class="overlay"><Placed class="past" from={0} to={board.now}></Placed></div>
      }
    </div>
  </div>
}

view Ruler(board: Board) {
  <Line class="ruler">
    view label() { "Lane" }
    for minute in board.timeline.marks(60) {
      <Placed class="hour" from={minute} to={min(minute + 60, board.timeline.length)}>
        {board.timeline.clock(minute)}
      </Placed>
    }
  </Line>
}

view LaneLine(board: Board, lane: BoardLane, picker: picker) {
  live is_own = picker.lane?.number == lane.number
  live is_far = lane.crossing > 1

  <Line
    class="lane"
    class.own={@is_own}
    class.vacant={lane.collector is none}
    class.far={@is_far}
    data-lane="{lane.number}"
  >
    view label() {
      <b class="number">"{lane.number}"</b>
      <span class="who">
        <span class="name">{lane.collector?.name else "Empty"}</span>
        <small>{lane.label}</small>
      </span>
      if @is_far { <small class="crossing">"{lane.crossing} min"</small> }
    }
    if @is_own { <Openings board={board} picker={picker}/> }
    for shown in board.breaks if shown.booking.lane == lane.number key shown.booking.id {
      <BreakBlock
        board={board}
        shown={shown}
        text={initials(shown.relief)}
        class.moving={picker.id == shown.booking.id}
      />
    }
  </Line>
}
