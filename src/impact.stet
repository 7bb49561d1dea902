// Which test numbers one dial plan would treat differently from another.
import json { Json }
import ./digits { Number }
import ./routing { route, Route, Rule }

pub type Label = Text where it.char_count() <= 100, "must be at most 100 characters"

pub data TestNumber is Json { number: Number, label: Label = "" }

// `before` or `after` is none if the number is unrouted there.
pub data Change { tested: TestNumber, before: Route?, after: Route? }

// A proposal's list, and which test numbers it covers. `tested_count` includes the unchanged ones.
pub data ChangeList { test_numbers_version: Int, tested_count: Int, changes: List<Change> }

// Where two plans send some numbers, worked out ahead of time.
pub type KnownRoutes {
  base: List<Rule>,
  proposed: List<Rule>,
  routes: Map<Number, (Route?, Route?)>,
}
  claim every number, known in @routes {
    known.0 == route(@base, number) and known.1 == route(@proposed, number)
  }

pub fn KnownRoutes.empty() -> KnownRoutes { KnownRoutes { base: [], proposed: [], routes: Map() } }

pub fn KnownRoutes.of(base: [Rule], proposed: [Rule], numbers: [Number]) -> KnownRoutes {
  var routes = Map<Number, (Route?, Route?)>()
  for number in numbers {
    routes[number] = (route(base, number), route(proposed, number))
  }

  KnownRoutes { base, proposed, routes }
}

// Keeps the order of `numbers`. `known` only saves time, and may be for other plans or numbers.
pub fn changes(
  base: [Rule],
  proposed: [Rule],
  numbers: [TestNumber],
  known: KnownRoutes = KnownRoutes.empty(),
) -> List<Change> {
  claim result.map(change => change.tested) == numbers.filter(tested => {
    differs(route(base, tested.number), route(proposed, tested.number))
  })

  claim every change in result {
    change.before == route(base, change.tested.number)
      and change.after == route(proposed, change.tested.number)
  }

  claim if is_in_order(numbers) { is_in_order(result.map(change => change.tested)) }

  is_for_these_plans = known.base == base and known.proposed == proposed
  var found = List<Change>()
  for tested in numbers {
    (before, after) = if is_for_these_plans and known.routes.get(tested.number) is some(routes) {
      routes
    } else {
      (route(base, tested.number), route(proposed, tested.number))
    }

    if not is_same_call(before, after) { found.push(Change { tested, before, after }) }
  }

  found
}

// Which rule matched doesn't count, since the call is the same either way.
fn is_same_call(before: Route?, after: Route?) -> Bool {
  match (before, after) {
    (some(a), some(b)) => a.destination == b.destination and a.digits == b.digits
    (none, none) => true
    else => false
  }
}

pub spec fn differs(before: Route?, after: Route?) -> Bool {
  before?.destination != after?.destination or before?.digits != after?.digits
}

// The numbers rise as text, so none comes twice.
pub spec fn is_in_order(numbers: [TestNumber]) -> Bool {
  every i in 0..numbers.size {
    every j in 0..i { numbers[j].number < numbers[i].number }
  }
}

// A number that isn't on the list is never sent anywhere new, or with other digits.
pub proof fn unlisted_numbers_are_safe(
  base: [Rule],
  proposed: [Rule],
  numbers: [TestNumber],
  tested: TestNumber,
) {
  require numbers.has(tested)
  claim if changes(base, proposed, numbers).all(change => change.tested != tested) {
    route(base, tested.number)?.destination == route(proposed, tested.number)?.destination
      and route(base, tested.number)?.digits == route(proposed, tested.number)?.digits
  }
}
