// A recorded distance. It counts half meters, so nothing finer can be written down.
pub data Distance { half_meters: HalfMeters }
pub Distance is Ordered

// The tape is a kilometer long, which is far past the end of any hill.
pub const tape_half_meters = 2000
pub type HalfMeters = Int where 0 <= it <= tape_half_meters

// Rounds down, so that nobody is credited with snow that they didn't clear.
pub fn Distance.measure(meters: F64) -> Distance {
  claim if 0.0 <= meters <= 1000.0 { F64(result.half_meters) == (meters * 2.0).floor() }

  Distance { half_meters: (meters * 2.0).floor().to_int_clamped(0, tape_half_meters) }
}

pub fn Distance.meters(self) -> F64 { F64(@half_meters) / 2.0 }

pub fn Distance.label(self) -> Text { "{@meters().to_fixed(1)} m" }
