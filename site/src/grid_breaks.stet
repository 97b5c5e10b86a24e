// A confirmed break, as it's drawn in its lane and in its relief's line.
import ../../src/board { Board, BoardBreak }
import ./break_dialog
import ./grid_parts { Placed }
import ./grid_rounds { color_of }
import ./late_mark { late_mark }

fn summary(board: Board, shown: BoardBreak) -> Text {
  booking = shown.booking
  request = if shown.is_handover_asked { ", who has asked to hand it over" } else { "" }
  mark = if shown.may_be_late { ". {late_mark}" } else { "" }
  times = board.timeline.times(booking.span)
  "{shown.collector}, lane {booking.lane}, {times}, covered by {shown.relief}{request}{mark}"
}

// The pale ends are the drawer swaps, when both people are in the booth.
pub view BreakBlock(board: Board, shown: BoardBreak, text: Str, ...div) {
  live span = shown.booking.span

  <div class="break relief-{color_of(board, shown.booking.relief)}" ...>
    <Placed class="swaps" from={@span.from - board.swap} to={@span.to + board.swap}></Placed>
    <Placed class="away" from={@span.from} to={@span.to}>
      <button
        class="plain"
        aria-label={summary(board, shown)}
        data-tip={summary(board, shown)}
        class.asked={shown.is_handover_asked}
        class.late={shown.may_be_late}
        on.click={break_dialog.open(board, shown.booking.id)}
      >
        {text}
      </button>
    </Placed>
  </div>
}

// Gives "RP" for Raj Patel, and "Ra" for Raj.
pub fn initials(name: Str) -> Text {
  words = name.words().list()
  match words {
    [first, .., last] => first_letters(first, 1) + first_letters(last, 1)
    else => first_letters(name.trim(), 2)
  }
}

fn first_letters(word: Str, count: Int) -> Text {
  var letters = ""
  for letter in word.chars {
    if letters.char_count() < count { letters.push_char(letter) }
  }

  letters
}

expect initials("Raj Kumar Patel") == "RP" and initials(" Émile") == "Ém"
