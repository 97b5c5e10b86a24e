// How many collectors are away through the shift, and the caps on that.
import ../../src/board { Board }
import ./grid_parts { Line, Placed }

pub view AwayLine(board: Board) {
  <Line class="tally">
    view label() { "Away at once" }
    for run in board.away key run.span.from {
      <Placed class="count" class.full={run.is_full} from={run.span.from} to={run.span.to}>
        "{run.count}"
      </Placed>
    }
  </Line>
}

// A band runs down all the lanes for each cap.
pub view CapBands(board: Board) {
  <div class="bands">
    for cap in board.caps key cap.span {
      <Placed class="band" from={cap.span.from} to={cap.span.to}>{cap.text()}</Placed>
    }
  </div>
}
