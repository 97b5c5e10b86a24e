// The mark on a coming break that its relief can't get to on the slower times.
import ../../src/board { BoardBreak }

pub const late_mark = "Relief may be late"

pub view LateBadge(shown: BoardBreak) {
  if shown.may_be_late { <span class="badge danger">{late_mark}</span> }
}
