// The field, in starting order. The player jumps last, and so knows what there is to beat.
import random
import ./hill { Hill }
import ./pilot { Pilot }

pub table Jumper | label: Str | color: Literal {
  ingrid         | "Ingrid"   | "#6fc3ff"
  kenji          | "Kenji"    | "#c9a2ff"
  mateja         | "Mateja"   | "#5fe0c8"
  oskar          | "Oskar"    | "#ff9ed2"
  tuuli          | "Tuuli"    | "#c5d0e6"
  you            | "You"      | "#ffa53d"
}

pub const rival_count = 5

// How each rival flies on an average day.
const habits = [
  // Ingrid is precise, and reads the wind.
  Pilot { margin: 6.0, sway: 1.5, wind_sense: 0.85 },
  // Kenji lives on the edge, and sometimes goes over it.
  Pilot { margin: 4.5, sway: 3.5, wind_sense: 0.7, stands_at: 0.2 },
  // Mateja swings between bold and timid.
  Pilot { margin: 10.0, sway: 7.0, wind_sense: 0.7 },
  // Oskar never sees a pocket coming.
  Pilot { margin: 6.5, sway: 2.0, wind_sense: 0.0 },
  // Tuuli takes no risks.
  Pilot { margin: 15.0, sway: 2.0, wind_sense: 0.6, stands_at: 0.4 },
]

// Each rival's form in one round. The hill's number decides it, so friends meet the same field.
pub fn rival_pilots(hill: Hill, round_index: Int) -> List<Pilot> {
  claim result.size == rival_count

  var rng = random.stream(hill.number, round_index + 1)
  var pilots = List<Pilot>()
  for habit in habits {
    pilots.push(Pilot {
      ..habit,
      margin: habit.margin + 3.0 * rng.float() - 1.5,
      phase: 6.3 * rng.float(),
      springs_at: 6.0 * rng.float() - 3.0,
      stands_at: habit.stands_at + 0.16 * rng.float() - 0.1,
    })
  }

  pilots
}
