// The jumpers in order of their totals. A contest's totals are in tenths of a point, and a tour's
// are in tour points.
import fields
import ./jumpers { Jumper }
import ./scoring { place_label }

pub data Standing { jumper: Jumper, total: Int, place: Int }
pub Standing is fields.Fields

pub type Standings { pub readonly rows: List<Standing> }
  // Every jumper is listed once, best first.
  claim is_permutation(@rows.map(row => row.jumper), Jumper.all)
  claim every i in 1..@rows.size { @rows[i - 1].place <= @rows[i].place }
  // Equal totals share a place, and nobody is placed level with or behind a lower total.
  claim every a in @rows {
    every b in @rows {
      (a.total == b.total) == (a.place == b.place) and (a.total > b.total) == (a.place < b.place)
    }
  }

// The totals are in starting order.
pub fn Standings.new(totals: [Int]) -> Standings {
  require totals.size == Jumper.all.size
  claim every row in result.rows {
    row.total == totals[Int(row.jumper)]
      and row.place == 1 + totals.count(other => other > row.total)
  }

  places = scoring.places(totals)
  rows = Jumper.all.map(jumper => Standing {
    jumper,
    total: totals[Int(jumper)],
    place: places[Int(jumper)],
  })

  Standings { rows: rows.sorted_by(row => row.place) }
}

pub data Rank { place: Int, is_shared: Bool }

pub fn Standings.rank_of(self, jumper: Jumper) -> Rank {
  place = @rows.first_where(row => row.jumper == jumper)?.place else panic("everyone is listed")
  Rank { place, is_shared: @rows.count(row => row.place == place) > 1 }
}

pub fn Rank.label(self) -> Text {
  if @is_shared { "joint {place_label(@place)}" } else { place_label(@place) }
}
