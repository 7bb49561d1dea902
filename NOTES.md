# Notes

## Open questions about the spec
There are none.

## Rules that must always hold
1. A number goes where the first rule that matches it says, and is unrouted if none does. A pattern
   matches only a number of its own length, each of whose digits is in the pattern's set.
2. An open proposal's list has every stored test number whose destination or rewritten digits would
   change, and no other.
3. The dial plan changes only when a reviewer approves somebody else's proposal, and the next
   revision is then just what was proposed: the last revision, with that proposal's edits.
4. A proposal isn't approved while its base is out of date, or from a page that's out of date.
5. A revision never changes, and a decision is final and names the reviewer who made it. A proposal
   is never removed, and keeps its author and its edits.
6. A proposal is mailed to every active reviewer who has accepted their invitation, apart from its
   author, and to nobody else. That holds even across a crash or a mail outage.
7. Only people whom the owner has let in see or change anything.
8. Once the desk has started with `OWNER_EMAIL` set, no other owner can see or change anything.
9. A decision is never saved without its list, which has just the test numbers, stored at that
   moment, that the proposal would change. That list never changes.
10. Unless the desk says that it gave up, every number that a proposal would change is counted in
    exactly one of its ranges, and no other number is. The desk never shows a partial answer.
11. A rule is called unreachable just when no number at all would go by it.
12. A preview changes nothing, and mails nobody.
13. Whether the desk gives up depends only on the two plans. Giving up never stops a proposal, a
    decision, a mail or the list.
14. When a proposal that restores a revision is approved, the new revision has exactly that
    revision's rules, in the same order.
15. Any earlier revision that differs from the base can be proposed, however large the two plans are.
16. No pattern that's sent in an edit is accepted if one pair of its brackets covers a digit twice.
    Every stored plan routes as it did, even if it has such a pattern.
17. A decided proposal's page, JSON and list download each show when its list wasn't kept.

## Other rules
- One reviewer is enough to approve. Administrators don't review, and reviewers don't propose.
- One reviewer is enough to remove a test number, even an author who has since become a reviewer. No
  page shows who did.
- Edits refer to rules by name, even if another rule has since taken that name. Re-evaluating makes
  the same edits to the current revision, and is refused if one of them no longer applies.
- A proposal that restores a revision keeps its edits, since new ones would silently undo whatever was
  approved meanwhile. Re-evaluating it also gets 409 if they would now give other rules, or if the
  current revision already has that revision's rules.
- When restoring, two rules are alike only if every field is, and a pattern is compared as it was
  written, so `N` isn't `[2-9]`. A rule that differs is removed and inserted again. If the alike rules
  are in different orders, more of them may be moved than is needed.
- A `restore` or an `edits` that's null counts as left out.
- A rule strips, and then prepends.
- A pattern whose brackets cover a digit twice is refused even if the rule already has that pattern, or
  a later edit replaces it. A `change` that leaves the pattern out keeps it.
- A full desk may refuse decisions and large pages as well as new proposals, until it's restarted with
  more memory. README.md has the figures. It can still be handed over.
- A proposal may be made against any revision. If that isn't the current one, it starts out of date.
- A number isn't listed if a different rule would send it to the same place with the same digits.
- Ranges and unreachable rules aren't saved. They're worked out at each reading, from the proposal's
  own base, so a decided proposal has them however old it is. A range's `tested` counts the numbers
  of the list that the page shows, kept or not.
- The page has the ranges above the form for deciding. The line that says who has decided stays at
  the top. If the desk gave up, the page doesn't link to the ranges' CSV.
- A crowd of requests for proposals' pages, JSON, ranges and downloads, and for previews, is served a
  few at a time, from one queue. Being too busy is a 503, which is never shown as giving up.
- A preview takes no `title`, and refuses one as it does any unknown field.
- A rejection keeps the list against the proposal's own base, even if that's out of date. Its test
  numbers are those stored as it's saved, which may not be the ones that the reviewer read.
- With the largest plan and list, a decision takes about a second. If the proposal is re-evaluated or
  thousands of numbers are added in that second, a rejection may get 422, and has to be sent again.
- If a decided proposal's list wasn't kept, its ranges' `tested` follows today's test numbers too. The
  ranges' JSON and CSV don't say so.
- A list is in the order of its numbers as text, so 011 comes before 1.
- If any test number is added or removed while a reviewer reads a page, they have to reload it
  before they can approve.
- A `change` keeps the fields that it leaves out, so re-evaluating keeps other people's changes to
  those. A field that it gives overrides them.
- Re-evaluating a proposal whose base is current changes nothing, and mails nobody.
- A proposal can't be edited or withdrawn. A reviewer can reject it, even if it's out of date.
- A change that's under way when its maker is given another role is refused.
- An author who is later made a reviewer still can't approve their own proposal.
- Administrators can't remove or relabel a test number, since that could hide a proposal's effect.
- Reviewers are mailed when a proposal is made, and when it's re-evaluated. Someone who becomes a
  reviewer later, or accepts later, finds the open proposals on the front page.
- A queued mail is dropped if its proposal is decided or re-evaluated first, or its reviewer loses
  that role. One that fails is tried for three days, unless the relay refuses its address or its
  message for good. After a crash it may arrive twice.
- Only the log says that a mail was given up on, and it can't be sent again. The front page lists
  what awaits review.
- People are shut out and never deleted, so that proposals and decisions keep their names.
- `OWNER_EMAIL` is compared as at sign-in, so its case and any spaces around it don't matter. If it's
  empty, it counts as not set.
- A handover is saved as the desk starts, and stands even if the desk then can't listen on its port.
- A former owner's sessions and password links stay ended, even if they're named again. No route can
  change their standing. An invitation that they sent can still be accepted.
- The owner is trusted, since they could invite two addresses of their own.
- In either CSV, a ' goes before what a spreadsheet would run, or alter as a number, such as =1+1,
  011 or a count of 12 digits. A label such as Mar 3 may still be taken for a date. `is_whole` is a
  plain true or false. The JSON has the exact values.
- `X` and `N` have to be capitals, and a pattern's text can have 400 characters. Numbers have only
  digits, so `+`, `*` and `#` are refused.
- A rule's or a trunk's name is 1 to 64 letters, digits, hyphens, underscores or dots, and its case
  matters. A title can have 200 characters, a label 100 and a comment 2,000, where a line break
  counts as one.
