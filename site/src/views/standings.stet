// The tables of places and totals, for a contest and for a tour.
import extra/data_table
import ../rules/contest { Contest }
import ../rules/jumpers { Jumper }
import ../rules/round { Round }
import ../rules/scoring { place_label, points_label }
import ../rules/standings { Standings }
import ../rules/tour { Tour }

pub view ContestStandings(competition: Contest) {
  <StandingsTable
    label="Standings"
    standings={competition.standings()}
    parts={List.filled_by(competition.rounds.size, i => "R{i + 1}")}
    total_label={points_label}
  >
    view part(jumper, index) {
      if competition.rounds.get(index) is some(held) { <RoundCell jumper={jumper} held={held}/> }
    }
  </StandingsTable>
}

pub view TourStandings(circuit: Tour) {
  <StandingsTable
    label="The tour's table"
    standings={circuit.standings()}
    parts={circuit.hills()[..circuit.finished_count()].map(it => it.name)}
    total_label={total => "{total}"}
    is_tour={true}
  >
    view part(jumper, index) {
      if circuit.contests.get(index) is some(competition) {
        <div>"{tour.points_from(competition, jumper)}"</div>
        <small class="muted">{place_label(competition.place_of(jumper))}</small>
      }
    }
  </StandingsTable>
}

// `parts` names the rounds or the hills that make up a total, and `part` draws a jumper's cell for
// one of them.
view StandingsTable(
  label: Str,
  standings: Standings,
  parts: [Text],
  part: view(Jumper, Int),
  total_label: fn(Int) -> Text,
  is_tour: Bool = false,
) {
  live table = data_table.table(standings.rows, row => row.jumper.name, columns(parts))

  <data_table.Table
    table={@table}
    label={label}
    cards={false}
    class="standings"
    class.tour={is_tour}
  >
    view cell(row, field) {
      match field {
        "place" => "{row.place}"
        "jumper" => <Name jumper={row.jumper}/>
        "total" => <b>{total_label(row.total)}</b>
        else => if field.to_int() is some(index) { part(row.jumper, index) }
      }
    }
  </data_table.Table>
}

view Name(jumper: Jumper) {
  <b class.you={jumper == :you} style.color={jumper.color}>{jumper.label}</b>
}

// A round's column, or a hill's, has its index as its field.
fn columns(labels: [Text]) -> List<data_table.Column> {
  var all: List<data_table.Column> = [
    data_table.column("place", "#", sortable: false),
    data_table.column("jumper", "Jumper", sortable: false),
  ]
  for index, label in labels {
    all.push(data_table.column("{index}", label, numeric: true, has_data: false))
  }

  all.push(data_table.column("total", "Total", sortable: false))
  all
}

view RoundCell(jumper: Jumper, held: Round) {
  outcome = held.outcome_of(jumper) else return

  <div>{outcome.distance.label()}</div>
  <small class="muted">
    if outcome.landing == :fall { "fall, " }
    {points_label(held.points_of(jumper))}
  </small>
}
