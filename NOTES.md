# Notes

## Open questions about the spec
- **What does an edit mean on a later revision?** A position would point at another rule once an
  earlier one is inserted, so here each rule has a name, and edits refer to names. Re-evaluating
  makes the same edits to the current revision, and is refused if one of them no longer applies.
- **Which test numbers does a list cover?** Those that are stored now, even for a proposal that was
  decided before they were added. The list that a reviewer saw isn't kept.
- **Who approves?** One reviewer is enough. Administrators don't review, and reviewers don't propose.
- **How does a rule rewrite a number?** It strips some leading digits, and then prepends some.

## Rules that must always hold
1. A number goes where the first rule that matches it says, and is unrouted if none does. A pattern
   matches only a number of its own length, each of whose digits is in the pattern's set.
2. A proposal's list has every test number whose destination or rewritten digits would change, and
   no other.
3. The dial plan changes only when a reviewer approves somebody else's proposal, and the next
   revision is then just what was proposed.
4. A proposal isn't approved while its base is out of date, or from a page that's out of date.
5. A revision never changes, and a decision is final.
6. Reviewers are mailed when a proposal awaits them, even across a crash or a mail outage.
7. Only people whom the owner has let in see or change anything.
