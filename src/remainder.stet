// What's left of a block of numbers once other blocks have taken theirs. There can be 10^32, so
// they're counted a place at a time, and never listed.
import arrays
import ./blocks { allows, Block, Digit, Mask, only, Place }
import ./budget { Budget, GaveUp }
import ./digits { max_digits, Number }

// From the place `free_from` on, it allows every digit that the remainder's block does.
data Taker { block: Block, free_from: Place }

pub type Remainder { block: Block, takers: List<Taker> }

pub fn Remainder.of(block: Block) -> Remainder { Remainder { block, takers: [] } }

pub fn Remainder.remove(edit self, others: [Block], edit budget: Budget) {
  budget.spend(comparison_steps * others.size)
  for other in others {
    if other.overlaps(@block) {
      budget.spend(taker_steps)
      @takers.push(Taker { block: other, free_from: free_from(other, @block) })
    }
  }
}

fn free_from(taker: Block, block: Block) -> Place {
  for place in reverse 0..block.length {
    if (block.masks[place] & ~taker.masks[place]) != 0 { return place + 1 }
  }

  0
}

// `masks` has the digits that occur at each place.
pub data Tally { count: i128, lowest: Number, masks: List<Mask> }

// Returns none if no number is left.
pub fn Remainder.tally(self, edit budget: Budget) -> Tally? {
  found = try @search(:all, edit budget)
  var lowest = ""
  for digit in found.lowest[..@block.length] { lowest.add_int(digit) }
  Tally { count: found.count, lowest, masks: found.masks[..@block.length] }
}

// This stops at the first number that it finds, so it can succeed where `tally` would give up.
pub fn Remainder.is_empty(self, edit budget: Budget) -> Bool {
  @search(:any_one, edit budget) is none
}

// What the parts of a search cost, in steps and in bytes.
const comparison_steps = 3
const taker_steps = 30
const visit_steps = 150
const live_steps = 3
const known_bytes = 250

type Goal = all | any_one

// The digits before `place` have been chosen, and `live` lists the takers that allow them. Nothing
// else about those digits matters to the rest, so many choices lead to the same position.
data Position { place: Place, live: List<u16> }

// The ways to finish a number from a position. The places before the position's mean nothing.
data Endings { count: i128, lowest: [u8; max_digits], masks: [Mask; max_digits] }

data Search { goal: Goal, known: Map<Position, Endings?> = Map(), bytes: Int = 0 }

fn Remainder.search(self, goal: Goal, edit budget: Budget) -> Endings? {
  var search = Search { goal }
  start = Position { place: 0, live: List.filled_by(@takers.size, index => u16(index)) }
  @endings(start, edit search, edit budget)
}

fn Remainder.endings(
  self,
  take from: Position,
  edit search: Search,
  edit budget: Budget,
) -> Endings? {
  claim terminates
  decreases max_digits - from.place

  budget.spend(visit_steps + live_steps * from.live.size)
  if from.live.is_empty() { return @every_ending(from.place) }
  if from.live.any(index => @takers[index].free_from <= from.place) { return none }
  if search.known.get(from) is some(known) { return known }

  var total: Endings? = none, after: Endings? = none, alike: Mask = 0
  for digit in 0..10 {
    if not allows(@block.masks[from.place], digit) { continue }
    if not allows(alike, digit) {
      budget.spend(live_steps * from.live.size)
      (next, same_next) = @choose(from, digit)
      after = @endings(next, edit search, edit budget)
      alike = same_next
    }

    if after is some(more) {
      total = joined(total, from.place, digit, more)
      if search.goal is :any_one { return total }
    }
  }

  search.bytes += known_bytes + 2 * from.live.size
  if search.bytes > budget.bytes_per_search { fail GaveUp.too_intricate }
  search.known[from] = total
  total
}

// Returns where the digit leads, and all the digits that lead there.
fn Remainder.choose(self, from: Position, digit: Digit) -> (Position, Mask) {
  var live = List<u16>(), alike = Mask.max_value()
  for index in from.live {
    mask = @takers[index].block.masks[from.place]
    if allows(mask, digit) {
      live.push(index)
      alike &= mask
    } else {
      alike &= ~mask
    }
  }

  (Position { place: from.place + 1, live }, alike)
}

fn Remainder.every_ending(self, place: Place) -> Endings {
  Endings {
    count: blocks.count(@block.masks[place..@block.length]),
    lowest: arrays.map(@block.masks, mask => u8(mask.trailing_zeros())),
    masks: @block.masks,
  }
}

// Adds the endings that have `digit` at `place`, and go on as in `more`, to those of lower digits.
fn joined(lower: Endings?, place: Place, digit: Digit, more: Endings) -> Endings {
  var total = more
  total.lowest[place] = u8(digit)
  total.masks[place] = only(digit)
  if lower is some(earlier) {
    total.count += earlier.count
    total.lowest = earlier.lowest
    for i in 0..max_digits { total.masks[i] |= earlier.masks[i] }
  }

  total
}
