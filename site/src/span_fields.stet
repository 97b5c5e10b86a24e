// Two fields from which a form reads a Span. They offer each quarter hour that isn't over yet.
import ../../src/board { Board }

const quarter = 15

pub view SpanFields(board: Board) {
  live timeline = board.timeline
  live starts = @timeline.marks(quarter).filter(minute => minute + quarter > board.now)

  <label>
    "From"
    <select name="from">
      for minute in @starts {
        <option value="{minute}">{@timeline.clock(minute)}</option>
      }
    </select>
  </label>
  <label>
    "Until"
    <select name="to" value="{@timeline.length}">
      for minute in @starts {
        <option value="{minute + quarter}">{@timeline.clock(minute + quarter)}</option>
      }
    </select>
  </label>
}
