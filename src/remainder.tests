import ./support/samples { block_of, numbers_up_to, ShortPattern }

fn left_of(block: Block, others: [Block]) -> Remainder {
  var left = Remainder.of(block), budget = Budget {}
  left.remove(others, edit budget) catch _ { panic("these are few") }
  left
}

fn summary(text: Str, others: [Text], take budget: Budget = Budget {}) -> Text {
  left = left_of(block_of(text), others.map(other => block_of(other)))
  found = left.tally(edit budget) else return "nothing"
  "{found.count} from {found.lowest} in {blocks.written(found.masks)}"
}

expect summary("N11", []) == "8 from 211 in N11"
expect summary("N11", ["911", "4X1", "21", "2111"]) == "6 from 211 in [235-8]11"
expect summary("N11", ["[2-5]11", "[6-9]XX"]) == "nothing"
expect summary("XX", ["0X", "X0", "11"]) == "80 from 12 in [1-9][1-9]"
expect summary("91NXXNXXXXXX", ["91900NXXXXXX"]) == "6392000000 from 912002000000 in 91NXXNXXXXXX"

expect summary("X".repeat(32), ["0".repeat(32)])
  == "{"9".repeat(32)} from {"0".repeat(31)}1 in {"X".repeat(32)}"

test "a remainder has just the numbers that no other pattern matches" (
  first: ShortPattern,
  others: List<ShortPattern>,
) {
  (whole, taken) = (first.pattern(), others.map(other => other.pattern()))
  expected = numbers_up_to(3)
    .filter(number => whole.matches(number) and not taken.any(other => other.matches(number)))

  var budget = Budget {}
  left = left_of(Block.of(whole), taken.map(other => Block.of(other)))
  expect left.is_empty(edit budget) == expected.is_empty()
  found = left.tally(edit budget)
  expect (found is none) == expected.is_empty()
  if found is some(tally) {
    expect tally.count == expected.size and tally.lowest == expected[0]
    for place, mask in tally.masks {
      for digit in 0..10 {
        expect allows(mask, digit) == expected.any(number => number[place] == '0' + digit)
      }
    }
  }
}

// Each takes the numbers that have one digit at both of two places.
fn twins(pairs: Int) -> List<Text> {
  List.filled_by(
    10 * pairs,
    i => "{"X".repeat(i / 10)}{i % 10}{"X".repeat(pairs - 1 - i / 10)}".repeat(2),
  )
}

test "a search that runs out of steps or of memory gives up" {
  expect summary("XXXXXX", twins(3)) == "729000 from 000111 in XXXXXX"
  expect summary(
    "XXXXXX",
    twins(3),
    each(Budget { steps: 50_000 }, Budget { bytes_per_search: 50_000 }),
  ) fails GaveUp.too_intricate
}

test "finding one number takes little work, even where counting them all would take too much" {
  var budget = Budget { steps: 100_000 }
  left = left_of(block_of("X".repeat(32)), twins(16).map(text => block_of(text)))
  expect not left.is_empty(edit budget)
}

test "choices that lead to the same position are only followed once" {
  // Each pair of places can be passed in several ways, which multiply if they are followed apart.
  others = List.filled_by(16, i => "{"X".repeat(2 * i)}11{"X".repeat(30 - 2 * i)}")
  expect summary("[0-2]".repeat(32), others, Budget { steps: 100_000 })
    == "{Int(8).pow(16)} from {"0".repeat(32)} in {"[0-2]".repeat(32)}"
}
