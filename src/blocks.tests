import ./support/samples { block_of, numbers_up_to, pattern_of, ShortPattern }

fn rewritten(text: Str) -> Text {
  block = block_of(text)
  written(block.masks[..block.length])
}

expect rewritten("[0-9][2-9][7]") == "XN7"
expect rewritten("[8765][32]") == "[5-8][23]"
expect rewritten("[2-35-8]11") == "[235-8]11"
expect rewritten("[0124689][1-9][09]") == "[0-24689][1-9][09]"
expect rewritten("[012456789]") == "[0-24-9]"

test "every set of digits is written so that it reads back the same" {
  for mask in 1..1024 { expect block_of(written([Mask(mask)])).masks[0] == mask }
}

expect Block.with_digits(4, 1, "90") == block_of("X90X")

expect count(block_of("91900NXXXXXX").masks[..12]) == 8_000_000
expect count(block_of("X".repeat(32)).masks).text() == "1{"0".repeat(32)}"

test "blocks overlap and cover each other as their patterns' numbers do" (
  first: ShortPattern,
  second: ShortPattern,
) {
  (a, b) = (first.pattern(), second.pattern())
  in_both = numbers_up_to(3).filter(number => a.matches(number) and b.matches(number))
  expect Block.of(a).overlaps(Block.of(b)) == not in_both.is_empty()
  expect Block.of(a).covers(Block.of(b))
    == (in_both == numbers_up_to(3).filter(number => b.matches(number)))
  if Block.of(a).shared_with(Block.of(b)) is some(shared) {
    both = pattern_of(written(shared.masks[..shared.length]))
    expect numbers_up_to(3).filter(number => both.matches(number)) == in_both
  } else {
    expect in_both.is_empty()
  }
}

test "the last of 32 places counts" {
  start = "X".repeat(31)
  expect not block_of("{start}1").overlaps(block_of("{start}N"))
  expect not block_of("{start}N").covers(block_of("{start}X"))
}
