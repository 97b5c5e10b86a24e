// A "Stand-in" button for each relief, and the question that it asks.
import icons { Icon }
import widgets/dialog
import widgets/toasts
import ../../share/allowance { count_of }
import ../../src/board { Board, Named }
import ../../src/takeovers
import ./grid_rounds { color_of }

pub view StandIns(board: Board) {
  live on_duty = board.rounds.filter(round => round.has_hours_to_come)

  if not @on_duty.is_empty() {
    <ul class="chips" aria-label="Reliefs with hours to come">
      for round in @on_duty key round.relief.id {
        <ReliefChip board={board} relief={round.relief}/>
      }
    </ul>
  }
}

view ReliefChip(board: Board, relief: Named) {
  var is_asking = false

  <li class="relief-{color_of(board, relief.id)}">
    <b>{relief.name}</b>
    <button class="small" aria-label="Stand-in for {relief.name}" on.click={@is_asking = true}>
      <Icon name={icons.arrow_right_left}/>"Stand-in"
    </button>
    if @is_asking {
      <Question board={board} relief={relief} on.close={@is_asking = false}/>
    }
  </li>
}

view Question(board: Board, relief: Named, on.close) {
  var chosen = ""
  live preview = Server.takeovers.preview(board.id, relief.id)
  live stand_ins = @preview?.stand_ins else []
  live picked = @stand_ins.first_where(it => it.relief.id == @chosen)

  fn confirm() {
    stand_in = @picked?.relief else return
    passed = await Server.takeovers.confirm(board.id, relief.id, stand_in.id)
    toasts.show("{count_of(passed)} passed to {stand_in.name}.", kind: :success)
    await on.close()
  }

  <dialog.Dialog class="stand-in" aria-label="Stand-in for {relief.name}" on.close={on.close()}>
    <div class="stack">
      <hgroup>
        <h2>"Stand-in for {relief.name}"</h2>
        <p>
          "{relief.name} is withdrawn from the rest of this shift, after any break that has begun."
        </p>
      </hgroup>
      <label>
        "Who takes over?"
        <select value={@picked?.relief.id else ""} on.change={@chosen = value}>
          <option value="">"Choose a relief"</option>
          for it in @stand_ins key it.relief.id {
            <option value={it.relief.id}>{it.relief.name}</option>
          }
        </select>
      </label>
      if @picked?.obstacle is some(obstacle) {
        <p class="alert warning" role="alert">
          "{obstacle} Pick someone else, or first reassign, move or cancel that break."
          if board.stage is :under_way {
            " Once it has begun, it no longer stands in the way, "
            "but it then stays with {relief.name}, who is leaving."
          }
        </p>
      } else if @picked is some(picked) and @preview is some(preview) {
        <p role="status">
          "{count_of(preview.breaks)} will pass to {picked.relief.name}, "
          "who will be signed up for {preview.hours.map(span => board.timeline.times(span)).join(" and ")}."
        </p>
      } else if @preview is not none and @stand_ins.is_empty() {
        <p>"No other relief works at the plaza. " <a href="/people">"Invite one"</a></p>
      }
      <div class="row">
        <button
          class="primary"
          disabled={@picked is none or @picked?.obstacle is not none}
          on.click={await confirm()}
        >
          "Confirm"
        </button>
        <button class="end" on.click={on.close()}>"Close"</button>
      </div>
    </div>
  </dialog.Dialog>
}
