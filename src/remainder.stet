// What's left of a block of numbers once other blocks have taken theirs. There can be 10^32, so
// they're counted a place at a time, and never listed.
import ./blocks { admits, allows, Block, Digit, Mask, only, Place }
import ./budget { Budget, GaveUp }
import ./digits { max_digits, Number }

// From the place `free_from` on, it allows every digit that the remainder's block does.
data Taker { block: Block, free_from: Place }

pub type Remainder { pub readonly block: Block, takers: List<Taker> }
  claim every taker in @takers {
    taker.block.length == @block.length and is_free_from(taker.block, @block, taker.free_from)
  }

pub fn Remainder.of(block: Block) -> Remainder {
  claim result.block == block
    and every number: Number { result.has(number.bytes) == block.has(number.bytes) }

  Remainder { block, takers: [] }
}

pub fn Remainder.remove(edit self, others: [Block], edit budget: Budget) {
  claim @block == old @block
  claim if succeeds {
    every number: Number {
      @has(number.bytes)
        == ((old self).has(number.bytes) and every other in others { not other.has(number.bytes) })
    }
  }

  budget.spend(comparison_steps * others.size)
  for other in others {
    if other.overlaps(@block) {
      budget.spend(taker_steps)
      @takers.push(Taker { block: other, free_from: free_from(other, @block) })
    }
  }
}

fn free_from(taker: Block, block: Block) -> Place {
  claim is_free_from(taker, block, result)

  for place in reverse 0..block.length {
    if (block.masks[place] & ~taker.masks[place]) != 0 { return place + 1 }
  }

  0
}

// `masks` has the digits that occur at each place.
pub data Tally { count: i128, lowest: Number, masks: List<Mask> }

// Returns none if no number is left.
pub fn Remainder.tally(self, edit budget: Budget) -> Tally? {
  claim if succeeds {
    match result {
      some(tally) => tally.count == @size() and @has(tally.lowest.bytes)
      none => every number: Number { not @has(number.bytes) }
    }
  }

  found = try @search(:all, edit budget)

  // allow(slow-guard): it's at most 32 digits, once for each range.
  lowest: Number = found.lowest[..@block.length].utf8() else panic("they're digits")
  Tally { count: found.count, lowest, masks: found.masks[..@block.length] }
}

// This stops at the first number that it finds, so it can succeed where `tally` would give up.
pub fn Remainder.is_empty(self, edit budget: Budget) -> Bool {
  claim if succeeds {
    result == every number: Number { not @has(number.bytes) }
  }

  found = @search(:any_one, edit budget) else return true
  prove digits.number_of(found.lowest[..@block.length]) is some(number) and @has(number.bytes)
  false
}

// What the parts of a search cost, in steps and in bytes.
const comparison_steps = 3
const taker_steps = 30
const visit_steps = 150
const live_steps = 3
const known_bytes = 250

type Goal = all | any_one

// The digits before `place` have been chosen, and `live` lists the takers that allow them. Nothing
// else about those digits matters to the rest, so many choices lead to the same position.
data Position { place: Place, live: List<u16> }

// The ways to finish a number from a position. The places before the position's mean nothing.
data Endings { count: i128, lowest: [u8; max_digits], masks: [Mask; max_digits] }

data Search { goal: Goal, known: Map<Position, Endings?> = Map(), bytes: Int = 0 }

fn Remainder.search(self, goal: Goal, edit budget: Budget) -> Endings? {
  claim if succeeds {
    match result {
      some(found) =>
        @has(found.lowest[..@block.length]) and (goal is :any_one or found.count == @size())
      none => every number: Number { not @has(number.bytes) }
    }
  }

  var search = Search { goal }
  start = Position { place: 0, live: List.filled_by(@takers.size, index => u16(index)) }
  proof ways_are_counts(self, [], start.live, 10)
  @endings(start, edit search, edit budget)
}

// allow(deep-input): each call is for the next of at most 32 places.
fn Remainder.endings(
  self,
  take from: Position,
  edit search: Search,
  edit budget: Budget,
) -> Endings? {
  proved require from.place <= @block.length and @are_takers(from.live)
  proved require @knows_rightly(search)
  claim search.goal == old search.goal
  claim if succeeds {
    @knows_rightly(search) and @is_right((old from).place, (old from).live, search.goal, result)
  }

  claim terminates
  decreases max_digits - from.place

  budget.spend(visit_steps + live_steps * from.live.size)
  if from.live.is_empty() { return @every_ending(from.place) }
  if from.live.any(index => @takers[index].free_from <= from.place) {
    proof none_get_past(self, from.place, from.live)
    return none
  }

  if search.known.get(from) is some(known) { return known }

  // `after` is the answer for the last digit that was followed, and for all the digits in `alike`.
  var total: Endings? = none, after: Endings? = none, alike: Mask = 0
  for digit in 0..10 {
    invariant search.goal == old search.goal and @knows_rightly(search)
    invariant every same in 0..10 {
      if allows(alike, same) {
        @is_right(from.place + 1, @narrowed(from.place, from.live, same), search.goal, after)
      }
    }

    invariant match total {
      some(found) => search.goal is :all
        and @is_left(from.place, from.live, found.lowest[..@block.length])
        and found.count == @ways_below(from.place, from.live, digit)
      none => @ways_below(from.place, from.live, digit) == 0 and every number: Number {
        if @is_left(from.place, from.live, number.bytes) { number[from.place] >= '0' + digit }
      }
    }

    proof all_left_by_digit(self, from.place, from.live, digit)
    if not allows(@block.masks[from.place], digit) { continue }
    if not allows(alike, digit) {
      budget.spend(live_steps * from.live.size)
      (next, same_next) = @choose(from, digit)
      after = @endings(next, edit search, edit budget)
      alike = same_next
    }

    if after is some(more) {
      proof left_by_digit(
        self,
        from.place,
        from.live,
        digit,
        more.lowest.with_item_at(from.place, u8('0' + digit))[..@block.length],
        more.lowest[..@block.length],
      )
      total = joined(total, from.place, digit, more)
      if search.goal is :any_one { return total }
    }
  }

  search.bytes += known_bytes + 2 * from.live.size
  if search.bytes > budget.bytes_per_search { fail GaveUp.too_intricate }
  search.known[from] = total
  total
}

// Returns where the digit leads, and all the digits that lead there.
fn Remainder.choose(self, from: Position, digit: Digit) -> (Position, Mask) {
  proved require from.place < @block.length and @are_takers(from.live)
  claim result.0.place == from.place + 1 and @are_takers(result.0.live) and allows(result.1, digit)
  claim every same in 0..10 {
    if allows(result.1, same) { result.0.live == @narrowed(from.place, from.live, same) }
  }

  var live = List<u16>(), alike = Mask.max_value()
  for at, index in from.live {
    invariant every same in 0..10 {
      if allows(alike, same) { live == @narrowed(from.place, from.live[..at], same) }
    }

    mask = @takers[index].block.masks[from.place]
    if allows(mask, digit) {
      live.push(index)
      alike &= mask
    } else {
      alike &= ~mask
    }
  }

  (Position { place: from.place + 1, live }, alike)
}

fn Remainder.every_ending(self, place: Place) -> Endings {
  proved require place <= @block.length
  claim result.count == @ways(place, []) and @block.has_from(place, result.lowest[..@block.length])

  proof all_get_past(self, place)
  var lowest = [u8(0); max_digits]
  for i in 0..max_digits { lowest[i] = u8('0' + @block.masks[i].trailing_zeros()) }
  Endings { count: blocks.count(@block.masks[place..@block.length]), lowest, masks: @block.masks }
}

// Adds the endings that have `digit` at `place`, and go on as in `more`, to those of lower digits.
fn joined(lower: Endings?, place: Place, digit: Digit, more: Endings) -> Endings {
  var total = more
  total.lowest[place] = u8('0' + digit)
  total.masks[place] = only(digit)
  if lower is some(earlier) {
    total.count += earlier.count
    total.lowest = earlier.lowest
    for i in 0..max_digits { total.masks[i] |= earlier.masks[i] }
  }

  total
}

// What a remainder means. Only claims use the rest of this file.

pub spec fn Remainder.has(self, number: [u8]) -> Bool {
  @block.has(number) and every taker in @takers { not taker.block.has(number) }
}

pub spec fn Remainder.size(self) -> Int {
  digits.all_numbers(@block.length).count(number => @has(number.bytes))
}

spec fn is_free_from(taker: Block, block: Block, from: Place) -> Bool {
  from <= block.length
    and every place in from..block.length { (block.masks[place] & ~taker.masks[place]) == 0 }
}

spec fn Remainder.are_takers(self, live: [u16]) -> Bool {
  every index in live { index < @takers.size }
}

spec fn Remainder.narrowed(self, place: Place, live: [u16], digit: Digit) -> [u16] {
  live.filter(
    index => place < max_digits
      and index < @takers.size
      and allows(@takers[index].block.masks[place], digit)
  )
}

// Whether the number's digits from `place` on are a way to finish from this position.
spec fn Remainder.is_left(self, place: Place, live: [u16], number: [u8]) -> Bool {
  @block.has_from(place, number) and every index in live {
    not (index < @takers.size and @takers[index].block.has_from(place, number))
  }
}

// How many endings a position has, with none of the search's shortcuts.
spec fn Remainder.ways(self, place: Place, live: [u16]) -> Int {
  decreases (max_digits - place, 11)

  if place >= @block.length {
    return if live.is_empty() { 1 } else { 0 }
  }

  @ways_below(place, live, 10)
}

// Those whose digit at `place` is below `limit`.
spec fn Remainder.ways_below(self, place: Place, live: [u16], limit: Int) -> Int {
  decreases (max_digits - place, limit)

  if not (1 <= limit <= 10 and place < @block.length) { return 0 }
  digit = limit - 1
  @ways_below(place, live, digit)
    + if allows(@block.masks[place], digit) {
      @ways(place + 1, @narrowed(place, live, digit))
    } else {
      0
    }
}

spec fn Remainder.is_right(self, place: Place, live: [u16], goal: Goal, answer: Endings?) -> Bool {
  match answer {
    some(found) => @is_left(place, live, found.lowest[..@block.length])
      and (goal is :any_one or found.count == @ways(place, live))
    none => @ways(place, live) == 0
      and every number: Number { not @is_left(place, live, number.bytes) }
  }
}

spec fn Remainder.knows_rightly(self, search: Search) -> Bool {
  every from, answer in search.known { @is_right(from.place, from.live, search.goal, answer) }
}

// `number` has `digit` at `place`, and goes on as `rest` does.
proof fn left_by_digit(
  left: Remainder,
  place: Place,
  live: [u16],
  digit: Digit,
  number: [u8],
  rest: [u8],
) {
  require place < left.block.length, number.size == left.block.length, rest.size == number.size
  require number[place] == '0' + digit,
    every later in place + 1..number.size { number[later] == rest[later] }
  claim left.is_left(place, live, number)
    == (allows(left.block.masks[place], digit)
      and left.is_left(place + 1, left.narrowed(place, live, digit), rest))

  prove every taker in left.takers {
    taker.block.has_from(place, number)
      == (allows(taker.block.masks[place], digit) and taker.block.has_from(place + 1, rest))
  }
}

proof fn all_left_by_digit(left: Remainder, place: Place, live: [u16], digit: Digit) {
  require place < left.block.length
  claim every number: Number {
    if left.is_left(place, live, number.bytes) and number[place] == '0' + digit {
      allows(left.block.masks[place], digit)
        and left.is_left(place + 1, left.narrowed(place, live, digit), number.bytes)
    }
  }
}

// With no taker live, every combination of the remaining digits is an ending.
proof fn all_get_past(left: Remainder, place: Place) {
  require place <= left.block.length
  claim left.ways(place, []) == blocks.combinations(left.block.masks[place..left.block.length])
  decreases max_digits - place

  if place < left.block.length {
    all_get_past(left, place + 1)
    same_ways_for_each_digit(left, place, 10)
    ten_bits(left.block.masks[place])
  }
}

spec fn digits_below(mask: Mask, limit: Int) -> Int {
  if not 1 <= limit <= 10 { return 0 }
  digits_below(mask, limit - 1) + if allows(mask, limit - 1) { 1 } else { 0 }
}

proof fn ten_bits(mask: Mask) {
  require mask < 1 << 10
  claim digits_below(mask, 10) == mask.count_ones()
}

proof fn same_ways_for_each_digit(left: Remainder, place: Place, limit: Int) {
  require place < left.block.length, 0 <= limit <= 10
  claim left.ways_below(place, [], limit)
    == digits_below(left.block.masks[place], limit) * left.ways(place + 1, [])

  if limit > 0 { same_ways_for_each_digit(left, place, limit - 1) }
}

// A live taker that allows all the remaining digits leaves no ending.
proof fn none_get_past(left: Remainder, place: Place, live: [u16]) {
  require place <= left.block.length and left.are_takers(live)
  require any index in live { left.takers[index].free_from <= place }
  claim left.ways(place, live) == 0
  claim every number: Number { not left.is_left(place, live, number.bytes) }
  decreases max_digits - place

  if place < left.block.length {
    prove every digit in 0..10 {
      if allows(left.block.masks[place], digit) {
        left.ways(place + 1, left.narrowed(place, live, digit)) == 0
      }
    } by {
      none_get_past(left, place + 1, left.narrowed(place, live, digit))
    }
  }
}

spec fn allows_prefix(block: Block, prefix: [u8]) -> Bool {
  prefix.size <= block.length
    and every place in 0..prefix.size { admits(block.masks[place], prefix[place]) }
}

// A position stands for every prefix that leads to it.
proof fn ways_are_counts(left: Remainder, prefix: [u8], live: [u16], limit: Int) {
  require prefix.size <= left.block.length and left.takers.size <= 65_536 and left.are_takers(live)
  require 0 <= limit <= 10
  require every at in 0..left.takers.size {
    live.has(u16(at)) == allows_prefix(left.takers[at].block, prefix)
  }

  spec place = prefix.size
  claim digits.numbers_from(prefix, left.block.length, limit)
      .count(number => left.has(number.bytes))
    == if not allows_prefix(left.block, prefix) {
      0
    } else if place == left.block.length {
      left.ways(place, live)
    } else {
      left.ways_below(place, live, limit)
    }

  decreases (max_digits - prefix.size, limit)

  if place < left.block.length and limit > 0 {
    ways_are_counts(left, prefix, live, limit - 1)
    ways_are_counts(left, prefix + [u8('0' + limit - 1)], left.narrowed(place, live, limit - 1), 10)
  } else if place == left.block.length {
    prove if live.first() is some(index) {
      live.has(index) and left.takers[index].block.has(prefix)
    }
  }
}
