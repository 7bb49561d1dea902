# Dial Plan Review Desk

A phone system sends each dialed number wherever the first matching rule of its dial plan says, so one
misplaced rule can send emergency calls to the wrong place. This desk is an HTTP service where every
change to the plan is reviewed first.

An administrator proposes edits to a numbered revision of the plan, which is the proposal's base. The
proposal's page lists the stored test numbers whose destination or rewritten digits would change. It
also has every range of numbers that would change, stored or not, and every rule that no call would
reach. Reviewers are mailed a link to the page, can download the list, and approve or reject the
proposal. An approved proposal becomes the next revision. The desk's owner decides who has each role.

## From an empty desk to an approved revision

Run these commands in one shell, from the project's folder. The first ones build the desk and start it
in a new folder, where it writes its mail to desk.log instead of sending it:

    stet build
    mkdir tmp/example && cd tmp/example
    desk=http://127.0.0.1:8080
    OWNER_EMAIL=owner@example.com OWNER_PASSWORD='a long password' \
      PUBLIC_URL=$desk MAIL_FROM=desk@example.com SMTP=log ../main 2>desk.log &
    curl -s --retry 5 --retry-connrefused $desk/healthz

The owner signs in, and invites Ada as an administrator and Rex as a reviewer:

    curl $desk/login -c owner.jar -d 'email=owner@example.com&password=a long password'
    curl $desk/api/people -b owner.jar --json '{"email": "ada@example.com", "role": "administrator"}'
    curl $desk/api/people -b owner.jar --json '{"email": "rex@example.com", "role": "reviewer"}'

Each is mailed a link to a page where they choose a password. This loop takes the link's code from the
log, sends that page's form, and signs them in:

    for name in ada rex; do
      until code=$(grep -A5 "to \"$name@" desk.log | grep -om1 'code=[0-9a-z]*'); do sleep 1; done
      curl $desk/password -d "$code&password=a password for $name"
      curl $desk/login -c $name.jar -d "email=$name@example.com&password=a password for $name"
    done

Ada stores two test numbers, and proposes two rules on revision 0, which is the empty plan. The reply
has the proposal's id:

    curl $desk/api/test-numbers -b ada.jar --json '{"numbers": [
      {"number": "911", "label": "Emergency"}, {"number": "92345678", "label": "North branch"}]}'
    id=$(curl -s $desk/api/proposals -b ada.jar --json '{"title": "First rules", "base": 0, "edits": [
      {"op": "insert", "rule": {"name": "local", "pattern": "9NXXXXXX", "strip": 1,
        "prepend": "1415", "destination": {"trunk": "pstn"}}},
      {"op": "insert", "before": "local", "rule": {"name": "emergency", "pattern": "911",
        "destination": {"trunk": "psap"}}}]}' | cut -d'"' -f4)

Rex is mailed a link to the proposal's page, where he could read the list and press Approve. Here he
downloads the list, which shows both numbers going from unrouted to their trunks, and then approves:

    curl $desk/proposals/$id/changes.csv -b rex.jar
    curl $desk/proposals/$id/approve -b rex.jar -d 'base=0&test_numbers_version=1'

The approval's `base` and `test_numbers_version` say which list he read. The page's form fills them in,
and `GET /api/proposals/:id` has them too. The proposal is now revision 1, which sends the North branch
to the trunk pstn as 14152345678:

    curl $desk/api/revisions/1/numbers/92345678 -b ada.jar

"Restoring an earlier revision" goes on from here. When you've finished, `kill $!` stops the desk.

## Rules and edits

A rule has a unique `name`, a `pattern`, and a `destination`, which is `{"trunk": "pstn"}` or
`{"extension": "100"}`. It rewrites a number by dropping its first `strip` digits and putting
`prepend` in front, and by default does neither. A pattern is made of digits, `X` for any digit, `N`
for 2 to 9, and brackets such as `[2-46]` for 2, 3, 4 or 6.

Brackets stand for one digit, and never for a block of numbers, so 410 to 419 is `41X`. A pattern in an
`insert` or a `change` gets 400 if one pair of its brackets covers any digit twice, as `4[10-19]` does
with `1` and `0-1`. That doesn't catch every block: `[13-57]` is still the one digit 1, 3, 4, 5 or 7.

A proposal's edits are made in order. Without `before`, a rule goes last.

| `op` | Other fields |
|-|-|
| `insert` | `rule`, and optionally `before`, which is another rule's name |
| `remove` | `name` |
| `move` | `name`, and optionally `before` |
| `change` | `name`, and any of `pattern`, `strip`, `prepend` and `destination` |

## Lists and decisions

An open proposal's list follows today's test numbers. A decision keeps it: from then on the page, the
CSV and the JSON give the list as it stood, with its count of test numbers and `test_numbers_version`.
The JSON's `is_list_kept` is null while the proposal is open, and true once its list is kept.

If another proposal is approved first, an open proposal is out of date. It can't be approved until
someone has re-evaluated it, which makes the same edits to the current revision.

## Restoring an earlier revision

To restore an earlier revision, send `restore` in place of `edits`. It's the number of a revision
earlier than `base`, and may be 0. On the desk above, Ada previews restoring the empty plan, and then
proposes it:

    curl $desk/api/previews -b ada.jar --json '{"base": 1, "restore": 0}'
    curl $desk/api/proposals -b ada.jar --json '{"title": "Start again", "base": 1, "restore": 0}'

The desk writes the edits, and the proposal is reviewed like any other. Its page says "Restores
revision 0.", and its JSON has `restore`, which is null for other proposals. Once it's approved,
revision 2 has just revision 0's rules. A request gets 400 if it has both fields or neither, if
`restore` isn't earlier than `base`, or if that revision has the same rules as the base.

If another proposal is approved first, propose the same `restore` on the new revision. Re-evaluating
keeps the edits, so it's refused unless they still give the restored revision's rules.

## Ranges and unreachable rules

Test numbers can miss a change, so a proposal also has ranges. A range is all the numbers, stored or
not, whose destination or rewritten digits would change, and which share one rule before and one rule
after. Being unrouted counts as a rule. Ranges are in the order of their examples, as text.

| Field | Meaning |
|-|-|
| `pattern` | The narrowest pattern that matches all its numbers |
| `is_whole` | Whether every number that this pattern matches is in the range |
| `count` | How many numbers it has, as a string of digits |
| `example`, `before`, `after` | Its lowest number, and where that goes |
| `tested` | How many numbers of the proposal's list are in it |

A rule of the proposed plan is `unreachable` if earlier rules take all its numbers between them. Its
`is_new` is false only if the base's rule of that name was unreachable too. Both are judged against
the proposal's own base, whether it's open or decided.

The desk gives up if there are over 10,000 ranges, or if the patterns overlap too intricately. That's
when the two plans need over 500 million steps, or one range or rule needs over 20 MB of memory. Both
are counted and not timed, so they depend only on the plans. The steps take about half a second. Adding
12 exchanges across 800 area codes, for 9,600 ranges, takes 21 million, while some plans of a few
dozen long rules that are mostly `X` take too many. `ranges` and `unreachable` are then null, the
ranges' CSV gets 409, and the page says so. The list and the decision work as usual.

Requests for a proposal's page, JSON, ranges or downloads, and previews, take turns, one fewer at a
time than there are cores but at least two, so that decisions don't wait for them. One that has waited
20 seconds for its turn gets 503. Alone, the largest page, with 10,000 ranges and 10,000 changed test
numbers, takes about a second and is 17 MB.

## Routes

Routes under `/api` take and return JSON, and the others are pages and forms. All of these need the
cookie from `POST /login`. There are also `/logout`, `/forgot`, `/password` and `/healthz`.

| Route | Who | What |
|-|-|-|
| `GET /` | All | The list of proposals |
| `GET /proposals/:id` | All | A proposal's page |
| `GET /proposals/:id/changes.csv` | All | Its changed test numbers |
| `GET /proposals/:id/ranges.csv` | All | Its ranges |
| `GET /api/proposals/:id` | All | Its status, `restore`, edits, proposed rules, changed test numbers and `is_list_kept` |
| `GET /api/proposals/:id/ranges` | All | Its `base`, `ranges` and `unreachable` rules |
| `POST /api/proposals` | Administrators | Propose, with `title`, `base`, and `edits` or `restore` |
| `POST /api/previews` | Administrators | With `base`, and `edits` or `restore`, the `changes`, `ranges` and `unreachable` that the proposal would have. It stores nothing |
| `POST /proposals/:id/reevaluate` | Administrators, reviewers | Make the current revision its base |
| `POST /proposals/:id/approve` | Reviewers | With the `base` and `test_numbers_version` of the list that was read, and an optional `comment` |
| `POST /proposals/:id/reject` | Reviewers | With an optional `comment` |
| `GET /api/plan`, `GET /api/revisions/:n` | All | The current revision, or any |
| `GET /api/revisions/:n/numbers/:number` | All | Where a number goes. `route` is null if it's unrouted |
| `GET /api/test-numbers` | All | The test numbers |
| `POST /api/test-numbers` | Administrators, reviewers | Add `numbers`, all or none |
| `DELETE /api/test-numbers/:number` | Reviewers | Remove one |
| `GET /api/people`, `POST /api/people` | The owner | List people, or invite one with `email` and `role` |
| `PUT /api/people/:id` | The owner | Set someone's `role` and `is_active` |

A plan can have 1,000 rules, a proposal 2,000 edits, and the desk 10,000 test numbers. A number or a
pattern can have 32 digits, and a request's body 2 MB.

Until someone who is invited has chosen a password, they're mailed no proposal, and `has_accepted` is
false in the list of people and in the reply to their invitation. `is_active` only says that they
aren't shut out.

## Running a desk

`stet build` writes the program as tmp/main, which needs the file stet-tls-… beside it. It reads these
settings from its environment:

| Setting | Meaning |
|-|-|
| `OWNER_EMAIL`, `OWNER_PASSWORD` | The desk's one active owner. The password is only used to make their account, the first time that they're named |
| `PUBLIC_URL` | The desk's address, for links in mail. Required |
| `MAIL_FROM` | The address that mail comes from. Required |
| `SMTP` | A relay's `HOST:PORT`, or `log` to print mail instead of sending it. Required |
| `SMTP_LOGIN` | `user:password@HOST`, if the relay needs a login |
| `HOST`, `PORT`, `DATA` | Where it listens and keeps its data: `127.0.0.1`, `8080` and `data` by default |
| `STET_MEMORY` | Its memory limit, such as `1G`. By default it's the container's, or else all of the machine's memory. See "When the desk is full" |
| `STET_BEHIND_PROXY` | Set it to `https` when a proxy with TLS is in front |

### Mail

The relay has to offer STARTTLS, even if it's on the same machine. Only on port 465 does the desk use
TLS from the start instead. For an address that isn't ASCII, the relay also has to offer SMTPUTF8.
Otherwise that mail doesn't go, and only the log says so: the invitation or the proposal still succeeds.

### Backing up

The data folder is the only record of the revisions, decisions, test numbers and people. To back it up,
stop the desk, copy the whole folder to a new one, and start the desk again. Keep the copy private, and
on another machine.

    cp -a data backup

To bring it back, stop the desk, put the copy in the folder's place, and start the desk again:

    mv data data-replaced
    cp -a backup data

The desk is then as it was when the copy was made, and whatever happened since is lost. That includes
changes to people's roles, passwords and sessions, so anyone who was shut out since has to be shut out
again.

### Handing it over

To hand the desk over, restart it with another `OWNER_EMAIL`. Before it answers any request, it shuts
out every other owner. They stay in the list of people, and those whom they invited keep their access.
Naming a former owner makes them the owner again, with the password that they had. If the setting
names an administrator or a reviewer, or the new account can't be made, the desk says why and refuses
to start. Then, or if `OWNER_EMAIL` isn't set, nobody's access changes.

### When the desk is full

Every proposal stays in memory for good, with its edits and its whole plan, even if it's rejected. So
does every decided proposal's list. The desk is full when these take three quarters of its memory
limit. With `STET_MEMORY=512M` and 10,000 test numbers, each of these was measured to fill it:

| What was stored | How many | About, for each |
|-|-|-|
| Open proposals of one edit to a plan of 1,000 ordinary rules | 1,090 | 0.35 MB |
| Open proposals that insert 1,000 ordinary rules | 520 | 0.7 MB |
| Open restores of 2,000 edits, between plans of 1,000 ordinary rules | 390 | 1 MB |
| Open proposals that insert 1,000 rules with the longest names and patterns | 170 | 2.2 MB |
| Decisions whose lists have 10,000 numbers, with the longest labels, names and digits | 28 | 13 MB |

A full desk fails in more ways than one:
- A new proposal gets 507.
- So does approving or rejecting one, though a large list may get 503 or 500 instead. The proposal
  stays open. Decisions with large lists can fail while there's still room for proposals.
- A proposal with a large list, such as 10,000 changed test numbers, may get 503 for its page, its JSON
  and its downloads.

Nothing that was saved is lost. Signing in, the front page, reading the plan, looking up a number and
handing the desk over still work. The log warns when half of the memory is used, and again when it's
nearly full.

To get going again, restart the desk with a higher limit, such as `STET_MEMORY=1G`, on a machine or in
a container that has that much. Keep that setting from then on, and send the refused requests again. A
restart with the same limit doesn't cure it, and nor does rejecting proposals, since none is removed.

## Data from older builds

The desk opens the data that its older builds wrote, with these differences:
- A proposal that was decided before lists were kept still follows today's test numbers. Its page says
  so, its list's CSV has a name that ends in `-not-kept.csv`, and its JSON has `is_list_kept` false.
- A stored pattern whose brackets cover a digit twice keeps its text and meaning. Its proposals can be
  re-evaluated and decided, and its revisions restored.

Once a list has been kept, a build from before kept lists refuses to open the data. So does a build
from before `restore`, once a proposal has used it.

## What's proved, and what's only tested

`stet prove` checks the proofs, and `stet test --scripts` runs the tests. The tests' helpers are in
src/support, and those of the scripts, which run the built program, are in test/support.

### Proved

- **Routing.** A pattern matches just the numbers that its text describes. A number is routed and
  rewritten by the first rule that matches it, and is unrouted just when none does.
- **Edits.** Each edit does what "Rules and edits" says, and leaves the other rules as they were.
  Well-formed edits are accepted just when they apply, and no pair of brackets covers a digit twice.
- **Lists.** An open proposal's list has exactly the stored test numbers that would change, with their
  labels and routes. A decision is saved with that list as it then stands, and a kept list never changes.
- **Ranges.** Unless the desk gives up, each number that would change is in exactly one range, and no
  other number is in any. The counts, `tested`, the unreachable rules and `is_new` are exact.
- **Proposals.** Only an administrator can make a proposal, and its rules are what its edits make of its
  base. It's never removed, it keeps its author and edits, and its base only moves to the current revision.
- **Decisions.** Only a reviewer can decide, and a decision is final and says who made it. They can
  approve just when the proposal is open, is somebody else's and has a current base, and they name its
  latest list. That list shows exactly what the approval does to the test numbers.
- **Revisions.** Each revision is the one before it with one approved proposal's edits, and never changes.
- **Restores.** A revision can be restored just when it's earlier than the base and has other rules.
  Approving the restore gives exactly that revision's rules, in the same order.
- **Mail.** Making a proposal, or moving its base, queues a notice in the same write for just the
  reviewers who could decide it. That's checked again before it's sent. The only other mail is password links.
- **Previews.** A preview stores nothing, and sends no mail.
- **Access.** Every route needs a sign-in, apart from `/login`, `/forgot`, `/password` and `/healthz`.
  Only an administrator or a reviewer can add a test number, and only a reviewer can remove one. The
  routes under `/api/people` never make an owner. A handover shuts out just the other owners, before any
  request is served.

The proofs rely on the server library's store, sign-in and job queue. Those about accepting edits,
restores, revisions and what stays true over time assume that the store's rules have held since the desk
was empty. Where something is said to be accepted or allowed, they show that the desk's own check allows
it, and a full desk may still refuse it. The limit of 10,000 test numbers is checked at every write.

### Only tested

- Only tests show that an allowed request succeeds and saves what was sent, and that a refusal has the
  right status and words. That includes re-evaluating a restore whose edits still give its revision.
- Writing the pages, their forms, the CSV and the JSON is only tested, as is reading a revision or looking
  up a number in it. The tests compare the desk with a plain model, over generated histories with crashes.
- A range's `pattern` and `is_whole`, that its example is the lowest, the ranges' order and when the desk
  gives up are only tested.
- Only tests show that a queued notice leads back to the right person and proposal, has the right text,
  and arrives despite outages and crashes.
- Signing in, invitations, shutting someone out and finding or adding the named owner are only tested.
  So is keeping previews to administrators, `/api/people` to the owner, and the desk's data from strangers.
- Crashes, simultaneous decisions, speed in a crowd, the largest sizes, older builds' data, backups and
  this page's example are only tested.

A full desk has only been measured by hand. `SMTP_LOGIN` has been tried by hand against a small local
relay, but not a hosted one. The tests imitate a browser, and no real one has been tried.
