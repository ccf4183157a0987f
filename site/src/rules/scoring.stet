// What a jump is worth, and how totals become places.
import ./distance { Distance, HalfMeters }

// Points are counted in tenths, so that two totals are either exactly equal or not.
pub type Tenths = Int

// A jump earns a point for each meter, and up to 60 for style.
const points_per_half_meter = 5
const full_style = 600

// A wobble is a moment spent in torn air.
const points_per_wobble = 3
const most_wobbles_counted = 30

pub table Landing | label: Str   | penalty: Tenths {
  telemark        | "Telemark"   | 0
  two_footed      | "Two-footed" | 40
  fall            | "Fall"       | 150
}

pub data Outcome { distance: Distance, landing: Landing, wobbles: Size }

pub fn Outcome.distance_points(self) -> Tenths { @distance.half_meters * points_per_half_meter }

pub fn Outcome.style_points(self) -> Tenths {
  spec for_landing = match @landing {
    :telemark => 0
    :two_footed => 40
    :fall => 150
  }

  claim result == 600 - for_landing - min(3 * @wobbles, 90)
  claim 0 < result <= 600

  full_style - @landing.penalty - @wobble_penalty()
}

fn Outcome.wobble_penalty(self) -> Tenths {
  min(@wobbles, most_wobbles_counted) * points_per_wobble
}

pub fn Outcome.points(self) -> Tenths {
  claim result == 5 * @distance.half_meters + @style_points()

  @distance_points() + @style_points()
}

// One line of a jump's points. A deduction's points are below zero.
pub data Item { label: Text, points: Tenths }

pub fn Outcome.items(self) -> List<Item> {
  claim result.sum(item => item.points) == @points()

  // The distance and the 60 for style come first, and each line after them takes something off.
  claim result.size >= 2
  claim result[0].points == 5 * @distance.half_meters and result[1].points == 600
  claim every i in 2..result.size { result[i].points < 0 }

  var items: List<Item> = [
    Item { label: "Distance", points: @distance_points() },
    Item { label: "Style", points: full_style },
  ]
  if @landing.penalty > 0 {
    items.push(Item { label: @landing.label, points: -@landing.penalty })
  }

  if @wobbles > 0 {
    items.push(Item { label: "Torn air", points: -@wobble_penalty() })
  }

  items
}

pub proof fn flying_further_always_pays(outcome: Outcome, further: Distance) {
  require further.half_meters > outcome.distance.half_meters
  claim Outcome { ..outcome, distance: further }.points() > outcome.points()
}

// The shortest jump that earns more than `deficit` with full marks for style, if it's on the tape.
pub fn distance_to_beat(deficit: Tenths) -> Distance? {
  claim every distance: Distance {
    is_enough = Outcome { distance, landing: :telemark, wobbles: 0 }.points() > deficit
    is_enough == (result is some(needed) and distance.half_meters >= needed.half_meters)
  }

  if deficit < full_style { return Distance { half_meters: 0 } }
  Distance { half_meters: try HalfMeters.of((deficit - full_style) / points_per_half_meter + 1) }
}

pub fn points_label(points: Tenths) -> Text { (F64(points) / 10.0).to_fixed(1).replace("-", "−") }

pub fn place_label(place: Int) -> Text {
  match place {
    1 => "1st"
    2 => "2nd"
    3 => "3rd"
    else => "{place}th"
  }
}

// Gives the place of each total. After two jumpers share first place, the next is third.
pub fn places(totals: [Tenths]) -> List<Int> {
  claim result.size == totals.size
  claim every i, total in totals { result[i] == 1 + totals.count(other => other > total) }

  // Equal totals share a place, and nobody is placed level with or behind a lower total.
  claim every i, a in totals {
    every j, b in totals {
      (a == b) == (result[i] == result[j]) and (a > b) == (result[i] < result[j])
    }
  }

  totals.map(total => 1 + totals.count(other => other > total))
}
