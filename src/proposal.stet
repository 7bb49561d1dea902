// A proposal to edit the dial plan.
import ./edits { Edit }
import ./routing { Rule }

// Revision 0 is the empty plan that a new desk starts with.
pub type RevisionNumber = Int where it >= 0

pub type Title = Text where is_title(it), "must be one line of 1 to 200 characters"

fn is_title(text: Str) -> Bool {
  not text.is_blank()
    and text.char_count() <= 200
    and not text.char_list().any(char => char.is_unsafe_to_print())
}

// Enough to remove every rule of the largest plan, and insert as many.
pub type Edits = List<Edit> where 1 <= it.size <= 2 * edits.max_rules, "must have 1 to 2,000 edits"

// `rules` is the plan that `edits` make of revision `base`. It's saved, so that what's reviewed and
// what's approved are the same value. `author` is a member's id.
pub data Proposal {
  title: Title,
  author: Text,
  created_at: Moment,
  edits: Edits,
  base: RevisionNumber,
  rules: List<Rule>,
}
