// "Fill the sheet", and the plan that it shows.
import fields
import icons { Icon }
import extra/data_table { Query }
import widgets/dialog
import widgets/toasts
import ../../src/board { Board }
import ../../src/filling { LeftOut, Plan, PlannedBreak }

pub view FillButton(board: Board) {
  // This isn't a live value, since a plan mustn't change between being read and being confirmed.
  var plan: Plan? = none
  var problem = ""

  fn confirm(shown: Plan) {
    await Server.filling.confirm(board.id, shown.added.map(it => it.booking)) catch error {
      if error.code != "out_of_date" { fail error }
      fresh = await Server.filling.plan(board.id)
      (@plan, @problem) = (fresh, error.message)
      return
    }

    @plan = none
    toasts.show("{shown.added.size.with_noun("break was", "breaks were")} added.", kind: :success)
  }

  <button
    class="small end"
    on.click={(@plan, @problem) = (await Server.filling.plan(board.id), "")}
  >
    <Icon name={icons.wand_sparkles}/>"Fill the sheet"
  </button>
  if @plan is some(plan) {
    <dialog.Dialog class="fill" aria-label="Plan for the sheet" on.close={@plan = none}>
      <div class="stack">
        <hgroup><h2>"Plan for the sheet"</h2><p>{summary(plan)}</p></hgroup>
        if @problem != "" {
          <p class="alert warning" role="alert">"{@problem} Here's a fresh plan."</p>
        }
        if not plan.added.is_empty() { <PlanTable board={board} added={plan.added}/> }
        if not plan.left_out.is_empty() { <LeftOutList left_out={plan.left_out}/> }
        <div class="row">
          if not plan.added.is_empty() {
            <button class="primary" on.click={await confirm(plan)}>
              "Confirm {plan.added.size.with_noun("break", "breaks")}"
            </button>
          }
          <button class="end" autofocus on.click={@plan = none}>"Close"</button>
        </div>
      </div>
    </dialog.Dialog>
  }
}

fn summary(plan: Plan) -> Text {
  if plan.added.is_empty() {
    why = if plan.left_out.is_empty() {
      "Nobody in a lane has an unclaimed break."
    } else {
      "No unclaimed break has an open time that keeps the gap."
    }

    return "Nothing can be added. {why}"
  }

  outside = plan.added.count(it => not it.is_in_window)
  counts =
    "{plan.added.size} to add, {outside} outside their windows, {plan.left_out.size} left out."
  "{counts} Nothing is saved or held until you confirm."
}

data Row {
  id: Text,
  start: Int,
  times: Text,
  lane: Int,
  collector: Text,
  kind: Text,
  relief: Text,
  window: Text,
}

Row is fields.Fields

fn row_of(board: Board, planned: PlannedBreak) -> Row {
  booking = planned.booking
  Row {
    id: "{booking.lane} {booking.id.kind.name}",
    start: booking.span.from,
    times: board.timeline.times(booking.span),
    lane: booking.lane,
    collector: planned.collector,
    kind: booking.id.kind.title,
    relief: planned.relief,
    window: if planned.is_in_window { "" } else { "Outside its window" },
  }
}

view PlanTable(board: Board, added: [PlannedBreak]) {
  // One page holds every break of 30 lanes.
  var query = Query { page_size: 100 }
  live columns = [
    data_table.column("start", "Time", cell_class: "plan-start"),
    data_table.column("lane", "Lane", cell_class: "plan-lane"),
    data_table.column("collector", "Collector", cell_class: "plan-collector"),
    data_table.column("kind", "Break", cell_class: "plan-kind"),
    data_table.column("relief", "Relief", cell_class: "plan-relief"),
    data_table.column("window", "Note", cell_class: "plan-window"),
  ]
  live table = data_table.table(
    added.map(it => row_of(board, it)),
    row => row.id,
    @columns,
    @query,
    default_sort: "start",
    on.query: @query = value,
  )

  <data_table.Table table={@table} label="Breaks to add" class="plan" style.max-height="45dvh">
    view cell(row, field) {
      match field {
        "start" => "{row.times}"
        "window" => <span class="warning">{row.window}</span>
        else => "{@table.cell_text(row, field)}"
      }
    }
  </data_table.Table>
}

view LeftOutList(left_out: [LeftOut]) {
  <h3>"Left out"</h3>
  <ul class="chips left-out" tabindex="0" aria-label="Left out">
    for it in left_out key it.id {
      <li>"Lane {it.lane}, {it.collector}: {it.id.kind.title}"</li>
    }
  </ul>
}
