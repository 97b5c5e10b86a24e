// A relief's whole route, stop by stop.
import fields
import extra/data_table
import ../../src/board { Board, BoardBreak, Round }
import ../../src/rounds { Leg }
import ./break_dialog { HandoverButton }
import ./late_mark { LateBadge }
import ./relief_panel { leaves_office, stops_of }

data Row { position: Int, stop: Text, leave_by: Text, walk: Text, times: Text }

Row is fields.Fields

fn leave_by(board: Board, round: Round, leg: Leg) -> Text {
  clock = board.timeline.clock(leg.leaves)
  from_office = leaves_office(board, round, leg) else return clock
  "{clock} from lane {leg.from}, or {from_office} from the office"
}

fn rows_of(board: Board, round: Round) -> List<Row> {
  var rows = List<Row>()
  for position, (leg, shown) in stops_of(board, round) {
    rows.push(Row {
      position,
      stop: "Lane {leg.to}, {shown.collector}",
      leave_by: leave_by(board, round, leg),
      walk: "{leg.arrives - leg.leaves} min",
      times: board.timeline.times(shown.booking.span),
    })
  }

  rows
}

// A shift has room for no more than 30 stops, so they all fit on the table's first page.
pub view RouteCard(board: Board, round: Round) {
  live stops = stops_of(board, round)
  live columns = [
    data_table.column("stop", "Stop", sortable: false),
    data_table.column("leave_by", "Set out by", sortable: false),
    data_table.column("walk", "Walk", sortable: false),
    data_table.column("times", "Break", sortable: false),
    data_table.column("status", "Cover", has_data: false),
  ]
  live table = data_table.table(
    rows_of(board, round),
    row => "{row.stop} {row.times}",
    @columns,
    data_table.Query { page_size: 50 },
  )

  <section class="card panel route wide" aria-label="Route">
    <h2>"Route"</h2>
    <data_table.Table table={@table} label="Stops" empty="Nobody has claimed a break yet.">
      view cell(row, field) {
        if field != "status" {
          {@table.cell_text(row, field)}
        } else if @stops.get(row.position) is some((_, shown)) {
          <Status board={board} shown={shown}/>
        }
      }
    </data_table.Table>
  </section>
}

view Status(board: Board, shown: BoardBreak) {
  match shown.progress {
    :over => <span class="badge">"Done"</span>
    :under_way => <span class="badge success">"Now"</span>
    :ahead => <div class="row">
      <LateBadge shown={shown}/>
      if shown.is_handover_asked { <span class="badge warning">"Yours until reassigned"</span> }
      <HandoverButton class="small" board={board} shown={shown}/>
    </div>
  }
}
