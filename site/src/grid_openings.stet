// The times that are offered in the collector's own lane. Each column is when a break could start.
import ../../share/shifts { step }
import ../../src/board { Board }
import ../../src/breaks { Opening }
import ./grid_parts { Placed }
import ./picking { label_of, picker, window_times }

pub view Openings(board: Board, picker: picker) {
  for opening in picker.openings else [] if opening.start > board.now {
    <Placed class="opening {shade_of(opening)}" from={opening.start} to={opening.start + step}>
      <button
        class="plain"
        tabindex="-1"
        aria-label={label_of(board, opening)}
        data-tip={label_of(board, opening)}
        on.click={picker.select(opening.start)}
      ></button>
    </Placed>
  }
  if picker.selected is some(selected) and picker.kind is some(kind) {
    <Placed
      class="selection"
      class.refused={selected.offer is none}
      from={selected.start}
      to={selected.start + kind.minutes}
    ></Placed>
  }
}

// Spans the columns at which the break that's being picked should start, as far as the shift goes.
pub view WindowBand(board: Board, picker: picker) {
  if picker.kind is some(kind)
      and picker.window is some(window)
      and window.from < board.timeline.length {
    label = "{kind.title} window, {window_times(board, window)}"
    <Placed
      class="window"
      from={window.from}
      to={min(window.to + step, board.timeline.length)}
      data-tip={label}
    >
      {label}
    </Placed>
  }
}

fn shade_of(opening: Opening) -> Literal {
  match opening.offer?.is_best {
    some(true) => "best"
    some(false) => "open"
    none => "closed"
  }
}
