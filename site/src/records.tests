// With few hills, a damaged entry often has the same one as a sound entry.
type FewHills = Int where 1 <= it <= 4

type Damage = negative | past_tape | huge | fraction | word | missing

type Entry =
  | sound(hill: FewHills, half_meters: HalfMeters)
  | bad_hill(Damage, half_meters: HalfMeters)
  | bad_distance(hill: FewHills, Damage)

table written(damage: Damage) -> Str {
  :negative  => "-1"
  :past_tape => "10000"
  :huge      => "1e400"
  :fraction  => "2.5"
  :word      => `"far"`
  :missing   => "null"
}

fn saved_text(entries: [Str]) -> Text { `{"half_meters_by_hill":[` + entries.join(",") + "]}" }

test "each hill has its longest sound best, whatever is saved beside it" (entries: List<Entry>) {
  var expected = Map<Int, HalfMeters>(), texts = List<Text>()
  for entry in entries {
    match entry {
      :sound(hill, half_meters) => {
        expected[hill] = max(half_meters, expected.get(hill) else 0)
        texts.push("[{hill},{half_meters}]")
      }
      :bad_hill(damage, half_meters) => texts.push("[{written(damage)},{half_meters}]")
      :bad_distance(hill, damage) => texts.push("[{hill},{written(damage)}]")
    }
  }

  expect read_records(saved_text(texts))?.half_meters_by_hill == expected
}

test "the ends of both ranges are kept, and a step past them is passed over" {
  text = saved_text(["[0,5]", "[1,0]", "[2,-1]", "[3,2001]", "[9999,2000]", "[10000,5]"])
  expect read_records(text).map(it => json.encode(it)) == saved_text(["[1,0]", "[9999,2000]"])
}

test "bests read back as they were saved" (bests: List<(HillNumber, HalfMeters)>) {
  var kept = Records {}
  for (hill, half_meters) in bests { kept.half_meters_by_hill[hill] = half_meters }
  expect read_records(json.encode(kept)) == kept
}

// The browser then keeps a copy of the text before it's saved over.
test "text that's no list of bests is unreadable" {
  expect read_records(each("", "[[1,248", `{"half_meters_by_hill":7}`)) is none
}
