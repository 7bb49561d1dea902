// Short ways for scenes to write an `insert` as JSON. Other edits are short enough to write out.

// `rest` is the rule's other fields, as JSON.
pub fn insertion(name: Str, pattern: Str, rest: Str, before: Str = "") -> Text {
  place = if before.is_empty() { "" } else { ",\"before\":\"{before}\"" }
  "\{\"op\":\"insert\",\"rule\":\{\"name\":\"{name}\",\"pattern\":\"{pattern}\",{rest}}{place}}"
}

pub fn to_trunk(name: Str) -> Text { "\"destination\":\{\"trunk\":\"{name}\"}" }
pub fn to_extension(number: Str) -> Text { "\"destination\":\{\"extension\":\"{number}\"}" }
