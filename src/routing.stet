// A dial plan's rules, and where they send a number. A plan is just a list of rules, in order.
import json { Json }
import ./digits { max_digits, Number, Prefix }
import ./pattern { Pattern }

// The name of a rule or a trunk.
pub type Name = Text
  where 1 <= it.size <= 64 and it.bytes.all(is_name_byte),
    "must be 1 to 64 letters, digits, hyphens, underscores or dots"

fn is_name_byte(byte: u8) -> Bool {
  byte.is_letter() or byte.is_digit() or byte is '-' | '_' | '.'
}

pub type Destination = trunk(Name) | extension(Number)

pub fn Destination.describe(self) -> Text {
  match self {
    :trunk(name) => "trunk {name}"
    :extension(number) => "extension {number}"
  }
}

pub type StripCount = Int where 0 <= it <= max_digits

// A rule rewrites a number by dropping its first `strip` digits, and putting `prepend` in front.
pub data Rule {
  name: Name,
  pattern: Pattern,
  strip: StripCount = 0,
  prepend: Prefix = "",
  destination: Destination,
} where strip <= pattern.length(), "strips more digits than its pattern has"

pub Rule is Json

// Where a number is sent, with which digits, and by which rule. An unrouted number has no Route.
pub data Route is Json { rule: Name, destination: Destination, digits: Text }

pub fn Rule.route(self, number: Number) -> Route {
  require @pattern.matches(number)
  claim result.rule == @name and result.destination == @destination
  claim result.digits.bytes == @prepend.bytes + number.bytes[@strip..]

  Route { rule: @name, destination: @destination, digits: @prepend + number[@strip..] }
}

pub fn route(rules: [Rule], number: Number) -> Route? {
  claim (result is none) == every rule in rules { not rule.pattern.matches(number) }
  claim every i in 0..rules.size {
    if is_first_match(rules, i, number) { result == some(rules[i].route(number)) }
  }

  for rule in rules {
    if rule.pattern.matches(number) { return rule.route(number) }
  }

  none
}

pub spec fn is_first_match(rules: [Rule], at: Int, number: Number) -> Bool {
  0 <= at < rules.size
    and rules[at].pattern.matches(number)
    and every earlier in 0..at { not rules[earlier].pattern.matches(number) }
}
