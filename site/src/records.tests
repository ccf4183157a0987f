import test_tabs { css }
import ./page_helpers {
  bests_text, open_game, play_round, point, store_bests, text_of, wait_for_marks,
}

// With few hills, a damaged entry often has the same one as a sound entry.
type FewHills = Int where 1 <= it <= 4

type Damage = negative | past_tape | huge | fraction | word | missing

type Entry =
  | sound(hill: FewHills, half_meters: HalfMeters)
  | bad_hill(Damage, half_meters: HalfMeters)
  | bad_distance(hill: FewHills, Damage)

table written(damage: Damage) -> Str {
  :negative  => "-1"
  :past_tape => "10000"
  :huge      => "1e400"
  :fraction  => "2.5"
  :word      => `"far"`
  :missing   => "null"
}

test "each hill has its longest sound best, whatever is saved beside it" (entries: List<Entry>) {
  var expected = Map<Int, HalfMeters>(), texts = List<Text>()
  for entry in entries {
    match entry {
      :sound(hill, half_meters) => {
        expected[hill] = max(half_meters, expected.get(hill) else 0)
        texts.push("[{hill},{half_meters}]")
      }
      :bad_hill(damage, half_meters) => texts.push("[{written(damage)},{half_meters}]")
      :bad_distance(hill, damage) => texts.push("[{hill},{written(damage)}]")
    }
  }

  expect read_records(bests_text(texts))?.half_meters_by_hill == expected
}

test "the ends of both ranges are kept, and a step past them is passed over" {
  text = bests_text(["[0,5]", "[1,0]", "[2,-1]", "[3,2001]", "[9999,2000]", "[10000,5]"])
  expect read_records(text).map(it => json.encode(it)) == bests_text(["[1,0]", "[9999,2000]"])
}

test "bests read back as they were saved" (bests: List<(HillNumber, HalfMeters)>) {
  var kept = Records {}
  for (hill, half_meters) in bests { kept.half_meters_by_hill[hill] = half_meters }
  expect read_records(json.encode(kept)) == kept
}

// The browser then keeps a copy of the text before it's saved over.
test "text that's no list of bests is unreadable" {
  expect read_records(each("", "[[1,248", `{"half_meters_by_hill":7}`)) is none
}

test "the best jump is kept for its own hill, and a contest's hill can't change halfway"
    with test_tabs {
  set_time_limit(2m)
  tab = open_game()
  play_round(tab)
  tab.click("Next round")
  expect tab.count(css("input")) == 0
  tab.reload()
  expect text_of(tab, "hgroup p") == "K 130 m · your best 82.0 m"
  tab.visit("/?hill=2")
  expect text_of(tab, "hgroup p") == "K 100 m"
}

test "only a longer jump that's landed is a new best" with test_tabs {
  set_time_limit(3m)
  (half_meters, falls, is_best) = each((163, false, true), (164, false, false), (10, true, false))
  tab = open_game()
  store_bests(tab, [(1, half_meters)])
  before = tab.stored(:local, "records")
  tab.click("Jump")
  if falls { point(tab, 0.99, 0.99) }
  wait_for_marks(tab)
  expect tab.is_visible("Your best on this hill") == is_best
  expect (tab.stored(:local, "records") != before) == is_best
}

test "two tabs that jump at once, on different hills, both keep their bests" with test_tabs {
  set_time_limit(2m)
  (first, second) = (open_game(), open_game(address: "/?hill=2"))
  first.click("Jump")
  second.click("Jump")
  wait_for_marks(first)
  wait_for_marks(second)
  on_second = text_of(second, ".marks dl > :first-child dd")
  first.reload()
  second.reload()
  expect text_of(first, "hgroup p") == "K 130 m · your best 82.0 m"
  expect text_of(second, "hgroup p") == "K 100 m · your best {on_second} m"
}

test "one damaged best is passed over, and the others are kept through a later save"
    with test_tabs {
  set_time_limit(2m)
  tab = open_game()
  store_bests(tab, [(1, 248), (7, 300), (9, -20)])
  tab.visit("/?hill=9")
  expect not text_of(tab, "hgroup p").contains("your best")
  tab.visit("/?hill=1")
  expect text_of(tab, "hgroup p") == "K 130 m · your best 124.0 m"
  tab.click("Jump")
  wait_for_marks(tab)
  expect text_of(tab, ".marks h2").starts_with("82.0 m")
  expect not tab.is_visible("Your best on this hill")

  tab.visit("/?hill=2")
  tab.click("Jump")
  wait_for_marks(tab)
  expect tab.is_visible("Your best on this hill")
  on_hill_2 = text_of(tab, ".marks dl > :first-child dd")
  for (number, best) in [(1, "124.0"), (7, "150.0"), (2, on_hill_2)] {
    tab.visit("/?hill={number}")
    expect text_of(tab, "hgroup p").ends_with(" · your best {best} m")
  }
}
