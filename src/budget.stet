// How much work a pair of plans is given. It's counted and never timed, so whether it runs out
// doesn't depend on how busy the desk is.

pub table GaveUp  | explanation: Literal {
  too_many_ranges | "More than 10,000 ranges would change."
  too_intricate   | "The patterns overlap too intricately."
}

// A step takes about a nanosecond. `bytes_per_search` limits the memory of each search, which is
// freed before the next.
pub data Budget { steps: Int = 500_000_000, bytes_per_search: Int = 20_000_000 }

pub fn Budget.spend(edit self, steps: Int) {
  if steps > @steps { fail GaveUp.too_intricate }
  @steps -= steps
}
