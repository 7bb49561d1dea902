// A proposal to edit the dial plan, and when it may be approved.
import error
import json { Json }
import ./edits { Edit }
import ./routing { Rule }

// Revision 0 is the empty plan that a new desk starts with.
pub type RevisionNumber = Int where it >= 0

pub type Title = Text where is_title(it), "must be one line of 1 to 200 characters"

fn is_title(text: Str) -> Bool {
  not text.is_blank()
    and text.char_count() <= 200
    and not text.char_list().any(char => char.is_unsafe_to_print())
}

// Enough to remove every rule of the largest plan, and insert as many.
pub type Edits = List<Edit> where 1 <= it.size <= 2 * edits.max_rules, "must have 1 to 2,000 edits"

// `rules` is the plan that `edits` make of revision `base`. It's saved, so that what's reviewed and
// what's approved are the same value. `author` is a member's id. `restore` is the earlier revision
// that it restores, if the desk wrote its edits.
pub data Proposal {
  title: Title,
  author: Text,
  created_at: Moment,
  edits: Edits,
  base: RevisionNumber,
  rules: List<Rule>,
  decision: Decision? = none,
  restore: RevisionNumber? = none,
}

pub type Verdict = approved | rejected
pub type Comment = Text where it.char_count() <= 2_000, "must be at most 2,000 characters"

// `reviewer` is a member's id.
pub data Decision { verdict: Verdict, reviewer: Text, at: Moment, comment: Comment }

pub type Status = awaiting_review | out_of_date | approved | rejected
pub Status is Json

pub fn Proposal.status(self, current_revision: Int) -> Status {
  claim (result is :awaiting_review) == (@decision is none and @base == current_revision)
  claim (result is :approved) == (@decision?.verdict == some(:approved))
  claim (result is :rejected) == (@decision?.verdict == some(:rejected))

  match @decision?.verdict {
    some(:approved) => :approved
    some(:rejected) => :rejected
    none => if @base == current_revision { :awaiting_review } else { :out_of_date }
  }
}

// What a list of changes was worked out from. A proposal's edits never change, so two of its lists
// with the same grounds are the same list.
pub data Grounds { revision: Int, test_numbers_version: Int }

pub table Refusal  | explanation: Literal {
  decided          | "This proposal has already been decided."
  own_proposal     | "You can't approve your own proposal."
  base_out_of_date | "The dial plan has changed, so this proposal has to be re-evaluated first."
  list_out_of_date | "The list may have changed since you read it. Reload the proposal's page."
}

pub fn Refusal.conflict(self) -> error.Error { error.conflict("{@explanation}") }

// `seen` is the grounds of the list that the reviewer read, and `now` is the desk's.
pub fn Proposal.approval_refusal(self, reviewer: Str, seen: Grounds, now: Grounds) -> Refusal? {
  claim (result is none)
    == (@decision is none and reviewer != @author and @base == now.revision and seen == now)

  if @decision is not none { return :decided }
  if reviewer == @author { return :own_proposal }
  if @base != now.revision { return :base_out_of_date }
  if seen != now { return :list_out_of_date }
  none
}
