// What a relief does on a sheet.
import ../../src/board { Board }
import ./hours_form { HoursForm }

pub view ReliefPanel(board: Board, relief: Str) {
  live round = board.rounds.first_where(round => round.relief.id == relief)

  <section class="card panel" aria-label="Cover">
    <h2>
      if @round is none { "Which hours can you cover?" } else { "Hours" }
    </h2>
    <HoursForm board={board} relief={relief} hours={@round?.hours else []}/>
  </section>
}
