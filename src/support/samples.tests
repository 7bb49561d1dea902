// Short ways for tests to write rules.
import ../blocks { Block }
import ../digits { Number }
import ../pattern { Pattern }
import ../routing { Name, Rule }

pub fn pattern_of(text: Str) -> Pattern { pattern.parse(text) else panic("not a pattern") }

pub fn trunk_rule(name: Name, text: Str, trunk: Name) -> Rule {
  Rule { name, pattern: pattern_of(text), destination: :trunk(trunk) }
}

pub fn block_of(text: Str) -> Block { Block.of(pattern_of(text)) }

// Generated patterns are made of these. There are few, so that patterns often overlap, and several
// often cover another between them.
pub table Symbol | written: Str {
  any_digit      | "X"
  two_up         | "N"
  zero           | "0"
  one            | "1"
  nine           | "9"
  low            | "[0-4]"
  high           | "[5-9]"
  odd            | "[13579]"
}

pub data ShortPattern { first: Symbol, second: Symbol?, third: Symbol? }

pub fn ShortPattern.pattern(self) -> Pattern {
  pattern_of("{@first.written}{@second?.written else ""}{@third?.written else ""}")
}

// These make different rules send some numbers with the same digits, and some with others.
pub table Prepended | digits: Str {
  nothing           | ""
  one               | "1"
  nine              | "9"
  nine_one          | "91"
}

pub type ShortStrip = Int where 0 <= it <= 3
pub data ShortRule { shape: ShortPattern, strip: ShortStrip, prepended: Prepended, is_local: Bool }

// Each rule is named for its position.
pub fn short_plan(rules: [ShortRule]) -> List<Rule> {
  List.filled_by(rules.size, at => {
    matched = rules[at].shape.pattern()
    Rule {
      name: "r{at}",
      pattern: matched,
      strip: min(rules[at].strip, matched.length()),
      prepend: rules[at].prepended.digits,
      destination: if rules[at].is_local { :extension("1") } else { :trunk("1") },
    }
  })
}

// Every number of up to so many digits, in their order as text.
pub fn numbers_up_to(digits: Int) -> List<Number> {
  var numbers = List<Number>()
  for length in 1..=digits {
    for value in 0..Int(10).pow(length) { numbers.push(value.zero_pad(length)) }
  }

  numbers.sorted()
}
