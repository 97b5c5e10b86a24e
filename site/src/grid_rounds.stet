// The reliefs' part of the grid.
import ../../src/board { Board, Round }
import ../../src/rounds { Leg }
import ./grid_breaks { BreakBlock }
import ./grid_parts { Line, Placed }

// Each relief keeps one color on a sheet, which style.css gives to this class.
pub fn color_of(board: Board, relief: Str) -> Int {
  (board.rounds.find_where(round => round.relief.id == relief) else 0) % 6 + 1
}

// Threads each relief's route through the lanes. Across, its units are minutes, and down, each line
// of the grid is 10. A walk is solid, and a wait is dotted.
pub view Routes(board: Board) {
  <svg
    class="routes"
    viewBox="0 0 {board.timeline.length} {(board.lanes.size + 1) * 10}"
    preserveAspectRatio="none"
    aria-hidden="true"
  >
    for round in board.rounds key round.relief.id {
      <g class="relief-{color_of(board, round.relief.id)}">
        <polyline points={round.legs.map(corners).join(" ")}/>
        for i, leg in round.legs key i { <polyline class="walk" points={corners(leg)}/> }
      </g>
    }
  </svg>
}

fn corners(leg: Leg) -> Text {
  "{leg.leaves},{leg.from * 10 + 5} {leg.arrives},{leg.to * 10 + 5}"
}

pub view ReliefLines(board: Board) {
  for round in board.rounds key round.relief.id { <ReliefLine board={board} round={round}/> }
  if board.rounds.is_empty() {
    <Line class="reliefs">
      view label() { "Reliefs" }
      <p class="nobody">
        "No relief has signed up for this shift, so there are no breaks to claim."
      </p>
    </Line>
  }
}

view ReliefLine(board: Board, round: Round) {
  <Line class="reliefs relief-{color_of(board, round.relief.id)}">
    view label() {
      <span class="swatch"></span>
      <span class="who">
        <span class="name">{round.relief.name}</span>
        <small>"Walks {round.walking} min"</small>
      </span>
    }
    for span in round.hours key span.from {
      <Placed
        class="duty"
        from={span.from}
        to={span.to}
        role="img"
        aria-label="{round.relief.name} is on duty {board.timeline.times(span)}"
      ></Placed>
    }
    for shown in board.breaks if shown.booking.relief == round.relief.id key shown.booking.id {
      <BreakBlock board={board} shown={shown} text="{shown.booking.lane}"/>
    }
  </Line>
}
