import random { Rng }
import ./sheet { Mistake }

fn distances_of(rows: Str) -> Distances {
  Distances.of(Sheet.parse("ship_region,warehouse_region,distance\n{rows}"))
}

fn Distances.of_names(self, order: Str, warehouse: Str) -> Distance {
  @between(Region.named(order), Region.named(warehouse))
}

test "with no table, only an order's own region is near" {
  expect Distances.unknown().of_names("East", "east") == 0
  expect Distances.unknown().of_names("east", "west") == 1
}

// Every way to write each of some letters, with spaces between the ways.
table Letter   | spellings: Str {
  i            | "I i İ ı I\u{307} i\u{307}"
  i_acute      | "Í í I\u{301} i\u{301} İ\u{301} ı\u{301}"
  i_circumflex | "Î î I\u{302} i\u{302}"
  c            | "C c"
  c_cedilla    | "Ç ç C\u{327} c\u{327}"
  z            | "Z z"
  z_dot        | "Ż ż Z\u{307} z\u{307}"
  sharp_s      | "ß ẞ SS ss"
  sigma        | "Σ σ ς"
}

fn spelled(edit rng: Rng, letters: [Letter]) -> Region {
  written = letters.map(letter => {
    ways = letter.spellings.words().list()
    copy ways[rng.below(ways.size)]
  })

  Region.named(written.join(""))
}

test "two regions are the same just if they have the same letters, however those are written" (
  start: List<Letter>,
  end: List<Letter>,
  seed: u64,
) {
  var rng = random.new(seed)
  for one in Letter.all {
    for other in Letter.all {
      first = spelled(edit rng, start + [one] + end)
      second = spelled(edit rng, start + [other] + end)
      expect (first == second) == (one == other)
    }
  }
}

test "a pair that isn't listed is the farthest" {
  distances = distances_of("TX,west,1500\nTX,east,1400\nwest,west,200\n")
  expect distances.of_names("tx", "East") == 1400
  expect distances.of_names("TX", "north") == 1501
  expect distances.of_names("east", "TX") == 1501
  expect distances.of_names("east", "east") == 0
  expect distances.of_names("west", "west") == 200
}

test "a pair has one distance, which isn't negative" {
  expect distances_of("TX,west,1\ntx,WEST,2\n") fails Mistake {
    line: 3,
    message: "WEST to tx is listed twice",
  }

  expect distances_of("Aydın,west,1\nAYDIN,west,1\n") fails Mistake { line: 3, .. }
  expect distances_of("TX,west,-1\n") fails Mistake { line: 2, .. }
}
