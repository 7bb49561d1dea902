// Short ways for tests to write rules.
import ./pattern { Pattern }
import ./routing { Name, Rule }

pub fn pattern_of(text: Str) -> Pattern { pattern.parse(text) else panic("not a pattern") }

pub fn trunk_rule(name: Name, text: Str, trunk: Name) -> Rule {
  Rule { name, pattern: pattern_of(text), destination: :trunk(trunk) }
}
