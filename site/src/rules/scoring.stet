// What a jump is worth, and how totals become places.
import ./distance { Distance }

// Points are counted in tenths, so that two totals are either exactly equal or not.
pub type Tenths = Int

// A hill's par distance, in meters.
pub type KPoint = Int where 90 <= it <= 180

const points_at_k = 600
const points_per_half_meter = 9
const full_style = 600

// The judges take off half a point for each wobble, which is a moment spent in torn air.
const points_per_wobble = 5
const most_wobbles_counted = 30

pub table Landing | label: Str   | penalty: Tenths {
  telemark        | "Telemark"   | 0
  two_footed      | "Two-footed" | 60
  fall            | "Fall"       | 210
}

pub data Outcome { distance: Distance, landing: Landing, wobbles: Size }

// Reaching the K point earns 60 points, and each meter more or less is worth 1.8.
pub fn distance_points(distance: Distance, k_point: KPoint) -> Tenths {
  max(0, points_at_k + (distance.half_meters - 2 * k_point) * points_per_half_meter)
}

pub fn Outcome.style_points(self) -> Tenths {
  claim 0 < result <= 600

  full_style - @landing.penalty - min(@wobbles, most_wobbles_counted) * points_per_wobble
}

pub fn Outcome.points(self, k_point: KPoint) -> Tenths {
  claim result > 0

  distance_points(@distance, k_point) + @style_points()
}

pub proof fn flying_further_never_costs_points(outcome: Outcome, further: Distance, k: KPoint) {
  require further.half_meters >= outcome.distance.half_meters
  claim Outcome { ..outcome, distance: further }.points(k) >= outcome.points(k)
}

pub fn points_label(points: Tenths) -> Text { (F64(points) / 10.0).to_fixed(1) }

// Gives the place of each total. After two jumpers share first place, the next is third.
pub fn places(totals: [Tenths]) -> List<Int> {
  claim result.size == totals.size
  claim every i, total in totals { result[i] == 1 + totals.count(other => other > total) }

  // Equal totals share a place, and nobody is placed level with or behind a lower total.
  claim every i, a in totals {
    every j, b in totals {
      (a == b) == (result[i] == result[j]) and (a > b) == (result[i] < result[j])
    }
  }

  totals.map(total => 1 + totals.count(other => other > total))
}
