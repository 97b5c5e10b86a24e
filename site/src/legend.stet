// The key to the grid.
import ../../src/board { Board }
import ./late_mark { late_mark }

pub view Legend(board: Board, has_openings: Bool) {
  <ul aria-label="Key">
    if has_openings {
      <li><i class="best"></i>"Open, best spread and least walking"</li>
      <li><i class="open"></i>"Also open"</li>
    }
    <li><i class="held"></i>"A break, with {board.swap} min at each end to swap drawers"</li>
    <li><i class="walk"></i>"Relief walks"</li>
    <li><i class="wait"></i>"Relief is free"</li>
    if board.away.any(run => run.is_full) { <li><i class="capped"></i>"At the cap"</li> }
    if board.breaks.any(shown => shown.is_handover_asked) {
      <li><i class="asked"></i>"Handover requested"</li>
    }
    if board.breaks.any(shown => shown.may_be_late) { <li><i class="late"></i>{late_mark}</li> }
    if board.has_old_layout {
      <li class="warning">"This shift keeps the layout that its breaks were planned for."</li>
      if board.is_open {
        <li>"Reliefs go by the plaza's new times wherever those are longer."</li>
      }
    }
  </ul>
}
