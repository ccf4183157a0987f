// The table of places, distances and totals.
import extra/data_table
import ../game
import ../rules/contest { Standing }
import ../rules/jumpers { Jumper }
import ../rules/scoring { points_label }

pub view Standings() {
  live rows = game.competition.standings()
  live table =
    data_table.table(@rows, row => row.jumper.name, columns(game.competition.rounds.size))

  <data_table.Table table={@table} label="Standings" cards={false} class="standings">
    view cell(row, field) {
      match field {
        "place" => "{row.place}"
        "jumper" => <b class.you={row.jumper == :you} style.color={row.jumper.color}>
          {row.jumper.label}
        </b>
        "total" => <b>{points_label(row.total)}</b>
        else => if field.to_int() is some(index) { <RoundCell jumper={row.jumper} index={index}/> }
      }
    }
  </data_table.Table>
}

// A round's column has the round's index as its field.
fn columns(round_count: Size) -> List<data_table.Column> {
  var all: List<data_table.Column> = [
    data_table.column("place", "#", sortable: false),
    data_table.column("jumper", "Jumper", sortable: false),
  ]
  for index in 0..round_count {
    all.push(data_table.column("{index}", "R{index + 1}", numeric: true, has_data: false))
  }

  all.push(data_table.column("total", "Total", sortable: false))
  all
}

view RoundCell(jumper: Jumper, index: Int) {
  held = game.competition.rounds.get(index) else return
  outcome = held.outcome_of(jumper) else return

  <div>{outcome.distance.label()}</div>
  <small class="muted">
    if outcome.landing == :fall { "fall, " }
    {points_label(held.points_of(jumper))}
  </small>
}
