# Dial Plan Review Desk

An HTTP service where administrators propose edits to a phone system's dial plan. Each proposal has
a page that lists the stored test numbers whose destination or rewritten digits would change.
Reviewers are mailed a link to it, can download the list, and approve or reject the proposal. An
approved proposal becomes the next revision.

## Running it

    stet build
    OWNER_EMAIL=owner@example.com OWNER_PASSWORD='a long password' \
      PUBLIC_URL=http://127.0.0.1:8080 MAIL_FROM=desk@example.com SMTP=log tmp/main

| Setting | Meaning |
|-|-|
| `OWNER_EMAIL`, `OWNER_PASSWORD` | The owner's account, which is made once for each address |
| `PUBLIC_URL` | The desk's address, for links in mail. Required |
| `MAIL_FROM` | The address that mail comes from. Required |
| `SMTP` | A relay's `HOST:PORT`, or `log` to print mail instead of sending it. Required |
| `SMTP_LOGIN` | `user:password@HOST`, if the relay needs a login |
| `HOST`, `PORT`, `DATA` | Where it listens and keeps its data: `127.0.0.1`, `8080` and `data` by default |
| `STET_BEHIND_PROXY` | Set it to `https` when a proxy with TLS is in front |

## A first proposal

The owner invites an administrator and a reviewer:

    desk=http://127.0.0.1:8080
    curl $desk/login -c owner.jar -d 'email=owner@example.com&password=a long password'
    curl $desk/api/people -b owner.jar --json '{"email": "ada@example.com", "role": "administrator"}'
    curl $desk/api/people -b owner.jar --json '{"email": "rex@example.com", "role": "reviewer"}'

Each is mailed a link, where they choose a password. With `SMTP=log`, the links are in the server's
log. Ada then stores some test numbers, and proposes edits to revision 0, which is the empty plan:

    curl $desk/login -c ada.jar -d 'email=ada@example.com&password=her own password'
    curl $desk/api/test-numbers -b ada.jar --json '{"numbers": [
      {"number": "911", "label": "Emergency"}, {"number": "92345678", "label": "North branch"}]}'
    curl $desk/api/proposals -b ada.jar --json '{"title": "First rules", "base": 0, "edits": [
      {"op": "insert", "rule": {"name": "local", "pattern": "9NXXXXXX", "strip": 1,
        "prepend": "1415", "destination": {"trunk": "pstn"}}},
      {"op": "insert", "before": "local", "rule": {"name": "emergency", "pattern": "911",
        "destination": {"trunk": "psap"}}}]}'

Rex follows the link in his mail, signs in and approves. The proposal is then revision 1:

    curl $desk/api/revisions/1/numbers/92345678 -b ada.jar

## Rules and edits

A rule has a unique `name`, a `pattern`, and a `destination`, which is `{"trunk": "pstn"}` or
`{"extension": "100"}`. It rewrites a number by dropping its first `strip` digits and putting
`prepend` in front, and by default does neither. A pattern is made of digits, `X` for any digit, `N`
for 2 to 9, and brackets such as `[2-46]` for 2, 3, 4 or 6.

A proposal's edits are made in order. Without `before`, a rule goes last.

| `op` | Other fields |
|-|-|
| `insert` | `rule`, and optionally `before`, which is another rule's name |
| `remove` | `name` |
| `move` | `name`, and optionally `before` |
| `change` | `name`, and any of `pattern`, `strip`, `prepend` and `destination` |

## Routes

Routes under `/api` take and return JSON, and the others are pages and forms. All of these need the
cookie from `POST /login`. There are also `/logout`, `/forgot`, `/password` and `/healthz`.

| Route | Who | What |
|-|-|-|
| `GET /` | All | The list of proposals |
| `GET /proposals/:id` | All | A proposal's page |
| `GET /proposals/:id/changes.csv` | All | Its changed test numbers |
| `GET /api/proposals/:id` | All | Its status, edits, proposed rules and changed test numbers |
| `POST /api/proposals` | Administrators | Propose, with `title`, `base` and `edits` |
| `POST /proposals/:id/reevaluate` | Administrators, reviewers | Make the current revision its base |
| `POST /proposals/:id/approve` | Reviewers | With the `base` and `test_numbers_version` of the list that was read, and an optional `comment` |
| `POST /proposals/:id/reject` | Reviewers | With an optional `comment` |
| `GET /api/plan`, `GET /api/revisions/:n` | All | The current revision, or any |
| `GET /api/revisions/:n/numbers/:number` | All | Where a number goes. `route` is null if it's unrouted |
| `GET /api/test-numbers` | All | The test numbers |
| `POST /api/test-numbers` | Administrators, reviewers | Add `numbers`, all or none |
| `DELETE /api/test-numbers/:number` | Reviewers | Remove one |
| `GET /api/people`, `POST /api/people` | The owner | List people, or invite one with `email` and `role` |
| `PUT /api/people/:id` | The owner | Set someone's `role` and `is_active` |

A plan can have 1,000 rules, a proposal 2,000 edits, and the desk 10,000 test numbers. A number or a
pattern can have 32 digits, and a request's body 2 MB.

## What's proved, and what's tested

Proved:
- A pattern matches just the numbers of its length whose digits are each in its sets. Reading those
  sets from a pattern's text is only tested.
- A number gets the destination and the rewriting of the first rule that matches it, and is unrouted
  just when none does.
- For any two plans and any test numbers, the list has exactly the numbers whose destination or
  rewritten digits differ, with their routes before and after. That the page, the CSV and the JSON
  use the right plans and numbers, and show that list, is only tested.
- An edit leaves every rule that it doesn't name as it was, and in the same order. What it does to
  the rule that it names is only tested, as is re-evaluating.
- No route can add a revision unless a reviewer who didn't write the proposal approves it while it's
  open and its base is current. It's then the next revision, with the rules that the proposal had.
- No route can change a revision or a decided proposal. Only an administrator can make a proposal,
  and only a reviewer can remove a test number.
- The check on an approval passes just when the proposal is open, is somebody else's and has a
  current base, and the reviewer read the list for that base and the latest version of the test
  numbers. That the route makes this check, and that the version goes up, is only tested.

The proofs about routes rely on the server library's store and sign-in. Their rules are also checked
at every write, as is the limit on test numbers.

Only tested: mail, including across outages and crashes; signing in, invitations and who may use
each route; two approvals at once; and the largest sizes, in test/largest.sh. `SMTP_LOGIN` hasn't
been tried with a real relay.
