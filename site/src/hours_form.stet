// The hours that a relief has signed up for, and a form to add to them or withdraw.
import calls
import icons { Icon }
import ../../share/shifts { Span }
import ../../src/board { Board }
import ../../src/hours
import ./span_fields { SpanFields }

pub view HoursForm(board: Board, relief: Str, hours: [Span]) {
  <div class="row">
    // allow(unchecked-edit): The fields only suggest the rest of the shift.
    <form class="row inline" on.submit={await Server.hours.sign_up(board.id, relief, form)}>
      <SpanFields board={board}/>
      <div class="row">
        <button class.primary={hours.is_empty()}>"Sign up"</button>
        if not hours.is_empty() {
          <button type="button" on.click={await Server.hours.withdraw(board.id, relief, form)}>
            "Withdraw"
          </button>
        }
      </div>
    </form>
    <ul class="hours chips">
      for span in hours key span.from {
        times = board.timeline.times(span)
        <li>
          <span>{times}</span>
          if span.to > board.now {
            <button
              class="ghost icon small"
              aria-label="Withdraw from {times}"
              on.click={await Server.hours.withdraw(board.id, relief, span)}
            >
              <Icon name={icons.x}/>
            </button>
          }
        </li>
      }
    </ul>
  </div>
}
