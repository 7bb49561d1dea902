# Reviews

## 2027-01-07, of commit cbe5717

**No bug was found.** All of this was tried on the built program, over HTTP. No browser or spreadsheet
was used.

- 900 random steps of edits, restores, approvals, re-evaluations and crashes, making 724 revisions.
  Lists, their CSV, ranges, unreachable rules and previews matched a separate model that routes every
  number of up to three digits. Each restore gave just its revision's rules, and left alike rules alone.
- Odd values of `restore`, misspelled and repeated fields, markup and formulas in titles and labels,
  and the front page's paging.
- A stranger, the wrong roles, another site's form, redirects after sign-in, someone shut out, and a
  handover and back. A repeated request, eight approvals at once, and kills during 496 restores, of
  which none that was acknowledged was lost. A second desk on the same data, or data that's cut short,
  is refused at the start.
- Restoring 1,000 of the longest rules with 10,000 test numbers, alone and among 40 readers. Restoring
  a reversed, shuffled or renamed plan of about 1,000 ordinary rules never gave up on its ranges.
- A relay with STARTTLS that was down, wanted a login, or refused some mailboxes, with a crash each time
  that it was unusable. Every mail that could be delivered arrived.
- A proposal with 1,201 reviewers, which put 1,201 notices in the log.

### For the owner to decide
1. **Should a restore be re-evaluated with new edits?** This is NOTES.md's open question. Propose
   `restore` 1, and have another proposal that inserts a rule approved first. Re-evaluating gets 409, so
   the cure waits for an administrator to propose it again, though the page offers the button.
2. **Is a full desk acceptable as it is?** It fills sooner than README.md and NOTES.md say when proposals
   have many edits. With 512 MB and 1,000 ordinary rules, it held about 1,060 proposals of one edit,
   637 of 1,000 edits, or 390 restores of 2,000 edits, which is about 0.9 MB each and not 0.3. It then
   refuses more than new proposals: with 10,000 changed test numbers, a proposal's page and JSON got 503,
   and approving or rejecting it 507, even after a restart. Other full desks worked again with
   `STET_MEMORY=1G`, a setting that README.md doesn't name.
3. **Should an older decision's CSV and JSON say that its list wasn't kept?** On the data in
   test/support/older_data.tar.gz, remove the test number 911. Revision 1's proposal then lists only
   411, though it changed 911 too. Only its page warns of that.
4. **Should a crowd of list downloads take turns, as pages do?** With the slowest plan and list, 40
   requests at once for `changes.csv` made an approval take 19 seconds. With 40 for the page, it took 2.

These gaps in NOTES.md could also hurt, but the owner has settled them. Each behaves as it says there.
- An author who is made a reviewer can remove 911 from the test numbers, and so from their own
  proposal's list. The ranges still show the change.
- An edit follows a name. A re-evaluated `remove` took out a new, different rule that had the old name.
- A mail that the relay refuses for good is dropped, and only the log says so.

## 2027-01-07, of commit 82440e3

**No bug was found.** This looked where the review above didn't. It used the built program over HTTP,
and simulated time for the last item. Again, no browser or spreadsheet was used.

- 400 revisions with patterns of 4 to 32 digits, against a separate model that subtracts sets of
  numbers. All 2,469 ranges matched in the JSON, with their patterns, `is_whole`, lowest examples and
  order, and their CSV and pages agreed. So did the unreachable rules, lookups and every fifth list.
- A plan of 982 area, exchange, extension and international rules, with nine sweeping edits and 300
  small ones. The desk never gave up, and no preview took 0.1 s.
- Malformed edits and destinations, control characters in labels, odd paths, and a reused
  `idempotency-key`. Of 16 callers racing for the 10,000th test number, just one got it.
- Inviting someone twice, in another case, or while shut out, and naming an invited reviewer as owner.
  Behind a TLS proxy's headers: another host name, writes from a sibling site, and a password reset.
- The data folder moved, deleted or replaced while in use, which got 503 for every write. The folder
  behind a link, a changed trunk name in its file, and a disk that refused an approval. Over 24 kills and
  SIGTERMs, all 331 acknowledged approvals kept their revisions and their lists of 10,000.
- With the largest plan and list: 50 restores, 12 rejections or 200 lookups at once, and an approval
  among 300 wrong passwords. On a full desk, signing in, shutting out and a handover still worked.
- One mailbox that was full, busy or hanging, which didn't delay another reviewer's mail. SIGTERM while
  it hung lost none of its 101 mails.
- An invitation and a session left for 100 days, a relay down for five, and a desk stopped for a week
  with mail waiting.

### For the owner to decide
The four questions above are still open. These are new.
1. **Should brackets such as `[10-12]` be refused?** Someone could mean 10, 11 or 12. The desk reads it
   as one digit, 1 or 0 to 1 or 2, so `[10-12]1` is accepted and matches 01, 11 and 21. That follows
   README.md, and the proposal's ranges do show `[0-2]1`.
2. **Should README.md say what the relay has to offer?** With one that has no STARTTLS, even on the same
   machine, the desk starts and an invitation gets 201, but no mail goes. With one that has no SMTPUTF8,
   each notice to zoë@example.com is dropped at its first try. Only the log says either.
3. **Should a reviewer who hasn't accepted their invitation be mailed proposals?** They are, with each
   title, so a mistyped address gets those too. `GET /api/people` shows them as `is_active`, just like
   someone who has accepted, so the owner can't tell that nobody is reading.
4. **How is the desk to be backed up?** If its data is damaged, it rightly refuses to start, and says to
   restore a backup. README.md doesn't say how to make one, and the folder is the only record of every
   revision and decision.
