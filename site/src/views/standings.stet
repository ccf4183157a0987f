// The tables of places and totals, for a contest and for a tour.
import extra/data_table
import ../rules/contest { Contest }
import ../rules/jumpers { Jumper }
import ../rules/round { Round }
import ../rules/scoring { place_label, points_label }
import ../rules/tour { Tour }

pub view Standings(competition: Contest) {
  live rows = competition.standings()
  live table = data_table.table(
    @rows,
    row => row.jumper.name,
    columns(List.filled_by(competition.rounds.size, i => "R{i + 1}")),
  )

  <data_table.Table table={@table} label="Standings" cards={false} class="standings">
    view cell(row, field) {
      match field {
        "place" => "{row.place}"
        "jumper" => <Name jumper={row.jumper}/>
        "total" => <b>{points_label(row.total)}</b>
        else => if field.to_int() is some(index) and competition.rounds.get(index) is some(held) {
          <RoundCell jumper={row.jumper} held={held}/>
        }
      }
    }
  </data_table.Table>
}

pub view TourStandings(circuit: Tour) {
  live rows = circuit.standings()
  live names = circuit.hills()[..circuit.finished_count()].map(it => it.name)
  live table = data_table.table(@rows, row => row.jumper.name, columns(@names))

  <data_table.Table table={@table} label="The tour's table" cards={false} class="standings tour">
    view cell(row, field) {
      match field {
        "place" => "{row.place}"
        "jumper" => <Name jumper={row.jumper}/>
        "total" => <b>"{row.total}"</b>
        else => if field.to_int() is some(index)
            and circuit.contests.get(index) is some(competition) {
          <div>"{tour.points_from(competition, row.jumper)}"</div>
          <small class="muted">{place_label(competition.place_of(row.jumper))}</small>
        }
      }
    }
  </data_table.Table>
}

view Name(jumper: Jumper) {
  <b class.you={jumper == :you} style.color={jumper.color}>{jumper.label}</b>
}

// A round's column, or a hill's, has its index as its field.
fn columns(labels: [Text]) -> List<data_table.Column> {
  var all: List<data_table.Column> = [
    data_table.column("place", "#", sortable: false),
    data_table.column("jumper", "Jumper", sortable: false),
  ]
  for index, label in labels {
    all.push(data_table.column("{index}", label, numeric: true, has_data: false))
  }

  all.push(data_table.column("total", "Total", sortable: false))
  all
}

view RoundCell(jumper: Jumper, held: Round) {
  outcome = held.outcome_of(jumper) else return

  <div>{outcome.distance.label()}</div>
  <small class="muted">
    if outcome.landing == :fall { "fall, " }
    {points_label(held.points_of(jumper))}
  </small>
}
