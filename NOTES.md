# Notes

## Open questions about the spec
- **Should a new owner replace the old one?** Changing `OWNER_EMAIL` adds an owner. The old one can
  still sign in and invite people, and nobody can shut them out. The alternative is to shut out every
  owner but the one that the setting names.
- **How many proposals must the desk hold?** Each keeps its whole plan in memory for good, even if
  it's rejected: about 0.3 MB for 1,000 ordinary rules. With 512 MB, about 1,000 of those fill the
  desk, which then refuses new ones until it's given more memory. The alternatives are to keep
  proposals on disk, or to remove old rejected ones.
- **Who should hear that a reviewer's mail was refused?** If the relay refuses an address or a message
  for good, or is down for three days, only the log says so, and the mail can't be sent again. The
  alternative is a route where the owner sees such mail and retries it.
- **Should it take more than one reviewer to remove a test number?** Any reviewer can, and no page
  shows that they did. That includes an author who has since become a reviewer, who can so take a
  number off their own proposal's list.
- **What does an edit mean on a later revision?** A position would point at another rule once an
  earlier one is inserted, so here each rule has a name, and edits refer to names. Re-evaluating
  makes the same edits to the current revision, and is refused if one of them no longer applies.
  A rule that's removed and inserted again under the same name counts as the same rule, even if it
  now matches other numbers. The alternative is to refuse if a rule that an edit names has changed.
- **Which test numbers does a list cover?** Those that are stored now, even for a proposal that was
  decided before they were added. The list that a reviewer saw isn't kept, so an approved proposal's
  page can show numbers that they never saw, and lose ones that they did. The alternative is to save
  the list with the decision.
- **Who approves?** One reviewer is enough. Administrators don't review, and reviewers don't propose.
- **How does a rule rewrite a number?** It strips some leading digits, and then prepends some.

## Rules that must always hold
1. A number goes where the first rule that matches it says, and is unrouted if none does. A pattern
   matches only a number of its own length, each of whose digits is in the pattern's set.
2. A proposal's list has every test number whose destination or rewritten digits would change, and
   no other.
3. The dial plan changes only when a reviewer approves somebody else's proposal, and the next
   revision is then just what was proposed: the last revision, with that proposal's edits.
4. A proposal isn't approved while its base is out of date, or from a page that's out of date.
5. A revision never changes, and a decision is final and names the reviewer who made it. A proposal
   is never removed, and keeps its author and its edits.
6. Reviewers are mailed when a proposal awaits them, even across a crash or a mail outage.
7. Only people whom the owner has let in see or change anything.

## Other rules
- A proposal may be made against any revision. If that isn't the current one, it starts out of date.
- A number isn't listed if a different rule would send it to the same place with the same digits.
- A list is in the order of its numbers as text, so 011 comes before 1.
- If any test number is added or removed while a reviewer reads a page, they have to reload it
  before they can approve.
- A `change` keeps the fields that it leaves out, so re-evaluating keeps other people's changes to
  those. A field that it gives overrides them.
- Re-evaluating a proposal whose base is current changes nothing, and mails nobody.
- A proposal can't be edited or withdrawn. A reviewer can reject it, even if it's out of date.
- A change that's under way when its maker is given another role is refused.
- An author who is later made a reviewer still can't approve their own proposal.
- Administrators can't remove or relabel a test number, since that could hide a proposal's effect.
- Every active reviewer but the author is mailed when a proposal is made, and when it's re-evaluated.
  Someone who becomes a reviewer later finds the open proposals on the front page.
- A queued mail is dropped if its proposal is decided or re-evaluated first, or its reviewer loses
  that role. One that fails is tried for three days, unless the relay refuses its address or its
  message for good. After a crash it may arrive twice.
- People are shut out and never deleted, so that proposals and decisions keep their names.
- The owner is trusted, since they could invite two addresses of their own.
- In the CSV, a ' goes before what a spreadsheet would run, or alter as a number, such as =1+1 or
  011. A label such as Mar 3 may still be taken for a date. The JSON has the exact values.
- `X` and `N` have to be capitals, and a pattern's text can have 400 characters. Numbers have only
  digits, so `+`, `*` and `#` are refused.
- A rule's or a trunk's name is 1 to 64 letters, digits, hyphens, underscores or dots, and its case
  matters. A title can have 200 characters, a label 100 and a comment 2,000, where a line break
  counts as one.
