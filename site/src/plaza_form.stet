// Where an admin changes the plaza.
import editing { Draft }
import widgets/toasts
import ../../src/board { Board }
import ../../src/layout { Lane }
import ../../src/plaza { Details }
import ./frames { Field }
import ./late_mark { late_mark }

pub view PlazaForm(plaza: Details) {
  var draft = Draft.of(plaza)
  live zones = Server.plaza.zones()
  live lane_count = @draft.layout.lanes.size

  <form
    class="card"
    edits={edit @draft}
    key={1}
    on.submit={
      await Server.plaza.change(form)
      current = await Server.board.show(none)
      report_saved(current, await Server.board.show(current.id.next()))
    }
  >
    <h2>"Change the plaza"</h2>
    <div class="columns">
      <Field label="Name" value={edit @draft.name} required/>
      <Field label="Time zone" value={edit @draft.zone} list="zones" required/>
      <Field label="Minutes to swap drawers" inputmode="numeric" value={edit @draft.layout.swap}/>
    </div>
    <datalist id="zones">
      for zone in @zones else [] { <option value={zone}></option> }
    </datalist>
    <p class="muted">
      "For each lane, give the walk to it from the one before. Lane 1's is from the office."
    </p>
    <div class="lanes">
      for i, _ in @draft.layout.lanes key i {
        <LaneFields number={i + 1} lane={edit @draft.layout.lanes[i]}/>
      }
    </div>
    <footer>
      <button type="button" disabled={@lane_count >= 30} on.click={_ = @draft.layout.lanes.add()}>
        "Add a lane"
      </button>
      <button
        type="button"
        disabled={@lane_count <= 1}
        on.click={@draft.layout.lanes.truncate(@lane_count - 1)}
      >
        "Remove the last lane"
      </button>
      <button class="primary">"Save the plaza"</button>
    </footer>
  </form>
}

// `current` is the shift that's under way, and its reliefs may now be late for the `next`. News of
// that takes longer to read.
fn report_saved(current: Board, next: Board) {
  saved = "The plaza has been saved."
  later = next.breaks.count(shown => shown.may_be_late)
  count = current.breaks.count(shown => shown.may_be_late) + later
  if not current.has_old_layout and count == 0 { return toasts.show(saved, kind: :success) }

  kept = if current.has_old_layout { "This shift keeps its layout, and " } else { "" }
  marked = if count == 0 { "no break is" } else { count.with_noun("break is", "breaks are") }
  elsewhere = if later == 0 { "" } else { ", counting {later} on the next shift" }
  news = "{saved} {kept}{marked} marked “{late_mark}”{elsewhere}."
  toasts.show(news, kind: :warning, duration: 20s)
}

view LaneFields(number: Int, edit lane: Draft<Lane>) {
  <div class="lane">
    <b>"Lane {number}"</b>
    <div>
      <input aria-label="Label of lane {number}" placeholder="Label" value={edit @lane.label}/>
    </div>
    <div>
      <div class="input">
        <input
          aria-label="Minutes to lane {number}"
          inputmode="numeric"
          value={edit @lane.crossing}
        />
        <span>"min"</span>
      </div>
    </div>
  </div>
}
