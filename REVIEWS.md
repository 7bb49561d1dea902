# Reviews

## 2027-01-07, of commit cbe5717

**No bug was found.** All of this was tried on the built program, over HTTP. No browser or spreadsheet
was used.

- 900 random steps of edits, restores, approvals, re-evaluations and crashes, making 724 revisions.
  Lists, their CSV, ranges, unreachable rules and previews matched a separate model that routes every
  number of up to three digits. Each restore gave just its revision's rules, and left alike rules alone.
- Odd values of `restore`, misspelled and repeated fields, markup and formulas in titles and labels,
  and the front page's paging.
- A stranger, the wrong roles, another site's form, redirects after sign-in, someone shut out, and a
  handover and back. A repeated request, eight approvals at once, and kills during 496 restores, of
  which none that was acknowledged was lost. A second desk on the same data, or data that's cut short,
  is refused at the start.
- Restoring 1,000 of the longest rules with 10,000 test numbers, alone and among 40 readers. Restoring
  a reversed, shuffled or renamed plan of about 1,000 ordinary rules never gave up on its ranges.
- A relay with STARTTLS that was down, wanted a login, or refused some mailboxes, with a crash each time
  that it was unusable. Every mail that could be delivered arrived.
- A proposal with 1,201 reviewers, which put 1,201 notices in the log.

### For the owner to decide
1. **Should a restore be re-evaluated with new edits?** This is NOTES.md's open question. Propose
   `restore` 1, and have another proposal that inserts a rule approved first. Re-evaluating gets 409, so
   the cure waits for an administrator to propose it again, though the page offers the button.
2. **Is a full desk acceptable as it is?** It fills sooner than README.md and NOTES.md say when proposals
   have many edits. With 512 MB and 1,000 ordinary rules, it held about 1,060 proposals of one edit,
   637 of 1,000 edits, or 390 restores of 2,000 edits, which is about 0.9 MB each and not 0.3. It then
   refuses more than new proposals: with 10,000 changed test numbers, a proposal's page and JSON got 503,
   and approving or rejecting it 507, even after a restart. Other full desks worked again with
   `STET_MEMORY=1G`, a setting that README.md doesn't name.
3. **Should an older decision's CSV and JSON say that its list wasn't kept?** On the data in
   test/support/older_data.tar.gz, remove the test number 911. Revision 1's proposal then lists only
   411, though it changed 911 too. Only its page warns of that.
4. **Should a crowd of list downloads take turns, as pages do?** With the slowest plan and list, 40
   requests at once for `changes.csv` made an approval take 19 seconds. With 40 for the page, it took 2.

These gaps in NOTES.md could also hurt, but the owner has settled them. Each behaves as it says there.
- An author who is made a reviewer can remove 911 from the test numbers, and so from their own
  proposal's list. The ranges still show the change.
- An edit follows a name. A re-evaluated `remove` took out a new, different rule that had the old name.
- A mail that the relay refuses for good is dropped, and only the log says so.
