# Reviews

## 2027-01-07, at 69b7218

**No bug found.** All of this was tried on the built server.

- **Input:** odd spellings of amounts, account lines, addresses, keys, notes, dates and page cursors.
  Two 10 MiB images, 32 such forms at a time, and slow uploads that took up to 4.5 minutes.
- **Edges:** a deposit that just fills the limit, corrections just before and just after the window's
  end, the cap, and cutoffs and holidays in three zones.
- **Strangers:** another member, a guest and a former teller, with an old token and an old code.
- **Repeats and races:** 32 at once of one key, one correction, one limit, one posting and one return.
- **Restarts:** eight kills and stops during 2,000 keyed deposits. Each was saved once, with its front
  image and its mail, and the queue, the member's total and the day's figures agreed.
- **Mail,** through a relay with STARTTLS: one member's address refused, deferred, stalled or dropped
  in eight ways. Another member's mail still went at once, as it did behind a backlog of 160,000.
- **Size:** with 160,000 items, a day's figures took 0.2 s, and a restart 4 s.
- **Files:** a linked data folder works, a second server on it is refused, and a cut image gets 503.
  A store that's cut short is refused after a clean stop. After a kill it opens with what's left, and
  only logs a torn line, which is the library's way.

Not tried: a clock that's set back, a full disk, and the 30 days of retries.

### For the owner to decide

These look deliberate, but each could hurt someone.

1. **Should one misread digit let a check be posted twice?** Ann sent 60.00 with the line
   `T123456780T 4455667U 1001`, and again with `T123456780T 44556?7U 1001`. She got no warning, and
   both were posted with 204. A leading zero, as in `01001`, does the same.
2. **Should different lines count as one check?** Only a line's digits 0 to 9 are compared, run
   together, though NOTES.md says "one account line". So `T123456780T 44556671U 001`, which is another
   account, matched the first line above. And all lines with no digits match, as `unreadable` did
   `T?????????T ???????U ????` for 50.00. Each time Ann was warned of a check that she hadn't deposited,
   and posting got 409 `check_already_posted`. The teller can still allow it.
3. **Should a duplicate that's over the limit be warned of?** With 720.00 of her limit left, Ann sent
   one good check for 600.00 twice. The second was rejected as `over_daily_limit`, with no warning, as
   the ticket asks. But that reason's advice is to send the check again on a later business day.
4. **Should a member be warned of another member's deposit?** This is NOTES.md's open question. Bo sent
   a check that was posted for Ann. He was told `accepted`, with no warning, and posting it got 409.
5. **Should a window keep running while the server is full?** With `STET_MEMORY=100M`, uploads began to
   be refused at about 51,000 items. A good correction in time then got 507, and nothing extends its
   window. Resending, posting, returning and restarting still worked.
6. **Is it still right to trust the upload?** You settled that the record is trusted. A made-up record
   for 900.00, with the line `T7T` and two images of three bytes each, was accepted and could be posted.
