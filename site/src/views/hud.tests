import test_tabs { BoundingBox, BrowserTab, becomes_true, css, wait }
import ../aim { Aim }
import ../page_helpers { open_game, open_with_notices, text_of, wait_for_marks }
import ../picture/camera { Camera, jump_framing }
import ../picture/figure
import ../rules/contest { Contest }
import ../rules/flight_helpers { Hand, Venue, fly_untouched }
import ../rules/hill { Hill }
import ../rules/vector { Vector }

with test_tabs

// A touch screen has larger buttons.
test "no cue touches a button or leaves the window, from the gate to the snow" {
  set_time_limit(3m)
  (width, has_touch) = each((320, true), (390, false), (420, true))
  tab = open_game(width: width, height: 500, has_touch: has_touch)
  tab.press("enter")
  var seen = Set<Text>()
  while tab.count(css(".cue")) == 1 {
    seen.add(text_of(tab, ".cue"))
    box = tab.bounding_box(css(".cue"))
    expect box.x >= 0.0 and not tab.overflows_horizontally(css(".cue"))
    for button in tab.bounding_boxes(css("button")) { expect box.x + box.width + 4.0 <= button.x }
    wait(600ms)
  }

  // These are the longest, and the one in large type.
  expect seen.has("Click, tap or press Space at the lip")
  expect seen.has("↘ Lean forward and lower the tips") and seen.has("← Stand up to land")
}

// ribbons.tests shows that the jumper and the ribbons stay within this reach of the boots.
fn covers_jumper(box: BoundingBox, size: Vector) -> Bool {
  lens = figure.close_up(Camera.following(Vector {}, size, jump_framing), Vector {})
  nearest = Vector {
    x: lens.anchor.x.clamp(box.x, box.x + box.width),
    y: lens.anchor.y.clamp(box.y, box.y + box.height),
  }

  (nearest - lens.anchor).length() < ribbons.reach * lens.scale
}

// This counts the words above the ring too.
fn covers_ring(box: BoundingBox, size: Vector, ring: Aim) -> Bool {
  (x, y) = (ring.x * size.x, ring.y * size.y)
  box.overlaps(BoundingBox { x: x - 26.0, y: y - 26.0, width: 52.0, height: 52.0 })
    or box.overlaps(BoundingBox { x: x - 38.0, y: y - 48.0, width: 76.0, height: 16.0 })
}

// The distance, the cue and any gauges show whole, and hide nothing that the player flies by.
fn expect_clear_view(tab: BrowserTab, width: Int, height: Int, rings: [Aim]) {
  size = Vector { x: F64(width), y: F64(height) }
  (parts, buttons) = (tab.bounding_boxes(css(".hud > *")), tab.bounding_boxes(css(".corner > *")))
  for i, box in parts {
    expect box.x >= 0.0 and box.x + box.width <= size.x
    expect box.y >= 0.0 and box.y + box.height <= size.y
    expect not covers_jumper(box, size)
    expect not (parts[..i] + buttons).any(other => box.overlaps(other))
  }

  for box in parts + buttons { expect not rings.any(ring => covers_ring(box, size, ring)) }
  expect not tab.overflows_horizontally(css(".hud > *"))
}

test "on a phone held sideways, the jumper and the ring show all the way down to the landing" {
  set_time_limit(2m)
  (width, height) = each((844, 340), (568, 320))
  given = Contest(Hill.numbered(1)).current_round().conditions
  rings = fly_untouched(given).past.map(motion => Aim.advised(motion, given))
  tab = open_game(address: "/?hill=1", width: width, height: height, has_touch: true)
  tab.tap("Practice with a coach")
  for words in ["↘ Lean forward and lower the tips", "← Stand up to land"] {
    expect becomes_true(20s, () => text_of(tab, ".cue") == words)
    expect tab.is_visible(css(".odometer")) and tab.texts(css(".gauge span")) == ["Body", "Skis"]
    expect_clear_view(tab, width, height, rings)
  }

  wait_for_marks(tab)
  expect text_of(tab, ".marks dd") == "82.0 | 48.2 | 130.2"
}

// The coach's ring slides down a diagonal as the path steepens, and jumps left for the landing.
// These places are a hundredth of the window's height apart.
fn ring_places() -> List<Aim> {
  gliding = List.filled_by(68, i => Aim { x: (42.0 + 0.8 * F64(i)) / 95.0, y: F64(25 + i) / 100.0 })
  gliding + List.filled_by(31, i => Aim { x: 30.0 / 95.0, y: F64(62 + i) / 100.0 })
}

test "however wildly a jump is flown, the ring keeps to its places" (venue: Venue, hand: Hand) {
  (given, places) = (venue.conditions(), ring_places())
  past = hand.fly(given).past
  for tick in 0..past.size by 5 {
    ring = Aim.advised(past[tick], given)
    expect places.any(
      place => (place.x - ring.x).abs() < 0.006 and (place.y - ring.y).abs() < 0.006
    )
  }
}

const sideways_windows = [
  (568, 320), (569, 568), (640, 320), (667, 375), (932, 320), (1024, 768), (1920, 1080),
  (2400, 500),
]

test "in any sideways window, no cue, gauge or notice hides the jumper or any place of the ring" {
  set_time_limit(3m)
  tab = open_with_notices()
  tab.click("Practice with a coach")
  expect tab.is_visible(css(".tour-warning"))
  places = ring_places()
  var seen = Set<Text>()
  while tab.count(css(".cue")) == 1 {
    if not seen.has(text_of(tab, ".cue")) {
      seen.add(text_of(tab, ".cue"))
      for (width, height) in sideways_windows {
        tab.resize(width, height)
        expect_clear_view(tab, width, height, places)
        size = Vector { x: F64(width), y: F64(height) }
        for notice in tab.bounding_boxes(css("#notices p, .toast, .tour-warning")) {
          expect not places.any(ring => covers_ring(notice, size, ring))
          expect not tab.bounding_boxes(css(".hud > *")).any(part => part.overlaps(notice))
        }
      }

      tab.resize(568, 320)
    }

    wait(600ms)
  }

  expect seen.has("Click, tap or press Space at the lip")
  expect seen.has("↘ Lean forward and lower the tips") and seen.has("← Stand up to land")
}
