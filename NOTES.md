# Notes

## Rules that must always hold
1. A number goes where the first rule that matches it says, and is unrouted if none does. A pattern
   matches only a number of its own length, each of whose digits is in the pattern's set.
2. No pattern that's sent in an edit is accepted if one pair of its brackets covers a digit twice. Such
   a pattern that's already stored keeps its meaning.
3. An open proposal's list has every stored test number whose destination or rewritten digits would
   change, and no other.
4. A decision is never saved without its list, which has just the test numbers, stored at that moment,
   that the proposal would change. That list never changes. If a decided proposal's list wasn't kept,
   its page, its JSON and its list's download each show that.
5. The dial plan changes only when a reviewer approves somebody else's proposal, and never while its
   base, or the page that they read, is out of date. The next revision is then just what was proposed:
   the last revision, with that proposal's edits.
6. A revision never changes, and a decision is final and names the reviewer who made it. A proposal
   is never removed, and keeps its author and its edits.
7. Any earlier revision that differs from the base can be proposed as a restore, however large the two
   plans are. Approving that gives exactly that revision's rules, in the same order.
8. Unless the desk says that it gave up, every number that a proposal would change is counted in
   exactly one of its ranges, and no other number is. A rule is called unreachable just when no number
   at all would go by it. The desk never shows a partial answer.
9. Whether the desk gives up depends only on the two plans, and never on how busy it is. Giving up
   never stops a proposal, a decision, a mail or the list.
10. A preview changes nothing, and mails nobody.
11. When a proposal is made or gets a new base, it's mailed to every active reviewer who has accepted
    their invitation, apart from its author, and to nobody else. That holds even across a crash or a
    mail outage.
12. Only people whom the owner has let in see or change anything. Once the desk has started with
    `OWNER_EMAIL` set, no other owner can.

## Other rules

### Patterns, names and edits
- `X` and `N` have to be capitals, and a pattern's text can have 400 characters. Numbers have only
  digits, so `+`, `*` and `#` are refused.
- A rule's or a trunk's name is 1 to 64 letters, digits, hyphens, underscores or dots, and its case
  matters. A title can have 200 characters, a label 100 and a comment 2,000, where a line break
  counts as one.
- A pattern whose brackets cover a digit twice is refused even if the rule already has that pattern, or
  a later edit replaces it.
- A `change` sets the fields that it gives and keeps the rest, so re-evaluating it keeps other people's
  changes to the rest.

### Proposing and re-evaluating
- A proposal may be made against any revision. If that isn't the current one, it starts out of date.
- A `restore` or an `edits` that's null counts as left out. A preview refuses a `title`, as it does any
  unknown field.
- When restoring, two rules are alike only if every field is, and a pattern is compared as it was
  written, so `N` isn't `[2-9]`. A rule that differs is removed and inserted again. If the alike rules
  are in different orders, more of them may be moved than is needed.
- Re-evaluating is refused if an edit no longer applies. Edits refer to rules by name, even if another
  rule has since taken that name. If the base is already current, nothing changes and nobody is mailed.
- A restore keeps its edits too, since new ones would silently drop whatever was approved meanwhile.
  Re-evaluating it gets 409 if they would now give other rules, or if the current revision already has
  the restored revision's rules.

### Deciding
- One reviewer is enough to approve. An author who is later made a reviewer still can't approve their
  own proposal.
- A proposal can't be edited or withdrawn, but a reviewer can reject it, even if it's out of date. The
  list that's kept is then against its own base, for the test numbers that are stored as it's saved,
  which may not be the ones that the reviewer read.
- With the largest plan and list, a decision takes about a second. If the proposal is re-evaluated or
  thousands of numbers are added in that second, a rejection may get 422, and has to be sent again.

### Test numbers, lists and ranges
- Administrators can't remove or relabel a test number, since that could hide a proposal's effect. One
  reviewer is enough to remove it, even an author who has since become a reviewer. No page shows who did.
- If any test number is added or removed while a reviewer reads a page, they have to reload it
  before they can approve.
- A list is in the order of its numbers as text, so 011 comes before 1. A number isn't listed if a
  different rule would send it to the same place with the same digits.
- Ranges and unreachable rules are worked out at each reading, so a decided proposal has them however
  old it is. A range's `tested` counts the list that the page shows, so if that wasn't kept, it follows
  today's test numbers. The ranges' JSON and CSV don't say so.
- The page has the ranges above the form for deciding, and says at the top who has decided. If the desk
  gave up, it doesn't link to the ranges' CSV.
- In either CSV, a ' goes before what a spreadsheet would run, or alter as a number, such as =1+1,
  011 or a count of 12 digits. A label such as Mar 3 may still be taken for a date. `is_whole` is a
  plain true or false. The JSON has the exact values.

### Mail
- Someone who becomes a reviewer later, or accepts later, isn't mailed about earlier proposals. The
  front page lists what awaits review.
- A queued mail is dropped if its proposal is decided or re-evaluated first, or its reviewer loses
  that role. After a crash it may arrive twice.
- A mail that fails is tried for three days, unless the relay refuses its address or its message for
  good. Only the log says that it was given up on, and it can't be sent again.

### People
- People are shut out and never deleted, so that proposals and decisions keep their names.
- A change that's under way when its maker is given another role is refused.
- The owner is trusted, since they could invite two addresses of their own.
- `OWNER_EMAIL` is compared as at sign-in, so its case and any spaces around it don't matter. If it's
  empty, it counts as not set.
- A handover is saved as the desk starts, and stands even if the desk then can't listen on its port.
- A former owner's sessions and password links stay ended, even if they're named again. No route can
  change their standing. An invitation that they sent can still be accepted.
