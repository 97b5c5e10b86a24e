// Where a supervisor caps how many may be away during the rush.
import calls
import icons { Icon }
import locale
import widgets/toasts
import ../../share/allowance { Cap }
import ../../src/board { Board }
import ../../src/caps
import ./span_fields { SpanFields }

pub view CapsCard(board: Board) {
  <section class="card panel" aria-label="Rush caps">
    <h2>"Rush caps"</h2>
    if board.caps.is_empty() {
      <p class="muted">"There's no cap, so breaks are only limited by the reliefs on duty."</p>
    } else {
      <ul class="list caps">
        for cap in board.caps key cap.span { <CapRow board={board} cap={cap}/> }
      </ul>
    }
    // allow(unchecked-edit): The fields only suggest the rest of the shift.
    <form class="row inline" on.submit={await Server.caps.set(board.id, form)}>
      <SpanFields board={board}/>
      <label>
        "Most away" <input name="limit" type="number" min="0" max="30" value="1" required/>
      </label>
      <button>"Set cap"</button>
    </form>
    <UsualCaps board={board}/>
  </section>
}

view CapRow(board: Board, cap: Cap) {
  live times = board.timeline.times(cap.span)

  <li>
    <div><b>{@times}</b> <small>{cap.text()}</small></div>
    <button
      class="icon small"
      aria-label="Allow one fewer {@times}"
      disabled={cap.limit == 0}
      on.click={await Server.caps.adjust(board.id, cap, cap.limit - 1)}
    >
      <Icon name={icons.minus}/>
    </button>
    <button
      class="icon small"
      aria-label="Allow one more {@times}"
      disabled={cap.limit == 30}
      on.click={await Server.caps.adjust(board.id, cap, cap.limit + 1)}
    >
      <Icon name={icons.plus}/>
    </button>
    <button
      class="ghost small"
      aria-label="Lift the cap {@times}"
      on.click={await Server.caps.lift(board.id, cap)}
    >
      "Lift"
    </button>
  </li>
}

view UsualCaps(board: Board) {
  live decision = calls.deciding_on(board.caps)
  live kind = board.id.kind_name()

  fn make_usual() {
    skipped = await Server.caps.make_usual(board.id, @decision.seen)
    if skipped.is_empty() { return }
    days = locale.list(skipped.map(day => locale.date(day, :month_and_day)))
    toasts.show(
      "The caps didn't change on {days}, where more breaks are already confirmed.",
      kind: :warning,
      duration: 0s,
    )
  }

  if not board.has_usual_caps {
    <div>
      <button class="link" on.click={await make_usual()}>"Do the same every {@kind}"</button>
    </div>
  } else if not board.caps.is_empty() {
    <p class="muted">"Every {@kind} begins with these."</p>
  }
}
