# Reviews

## 2027-01-07, at 69b7218

**No bug found.** All of this was tried on the built server.

- **Input:** odd spellings of amounts, account lines, addresses, keys, notes, dates and page cursors.
  Two 10 MiB images, 32 such forms at a time, and slow uploads that took up to 4.5 minutes.
- **Edges:** a deposit that just fills the limit, corrections just before and just after the window's
  end, the cap, and cutoffs and holidays in three zones.
- **Strangers:** another member, a guest and a former teller, with an old token and an old code.
- **Repeats and races:** 32 at once of one key, one correction, one limit, one posting and one return.
- **Restarts:** eight kills and stops during 2,000 keyed deposits. Each was saved once, with its front
  image and its mail, and the queue, the member's total and the day's figures agreed.
- **Mail,** through a relay with STARTTLS: one member's address refused, deferred, stalled or dropped
  in eight ways. Another member's mail still went at once, as it did behind a backlog of 160,000.
- **Size:** with 160,000 items, a day's figures took 0.2 s, and a restart 4 s.
- **Files:** a linked data folder works, a second server on it is refused, and a cut image gets 503.
  A store that's cut short is refused after a clean stop. After a kill it opens with what's left, and
  only logs a torn line, which is the library's way.

Not tried: a clock that's set back, a full disk, and the 30 days of retries.

### For the owner to decide

These look deliberate, but each could hurt someone.

1. **Should one misread digit let a check be posted twice?** Ann sent 60.00 with the line
   `T123456780T 4455667U 1001`, and again with `T123456780T 44556?7U 1001`. She got no warning, and
   both were posted with 204. A leading zero, as in `01001`, does the same.
2. **Should different lines count as one check?** Only a line's digits 0 to 9 are compared, run
   together, though NOTES.md says "one account line". So `T123456780T 44556671U 001`, which is another
   account, matched the first line above. And all lines with no digits match, as `unreadable` did
   `T?????????T ???????U ????` for 50.00. Each time Ann was warned of a check that she hadn't deposited,
   and posting got 409 `check_already_posted`. The teller can still allow it.
3. **Should a duplicate that's over the limit be warned of?** With 720.00 of her limit left, Ann sent
   one good check for 600.00 twice. The second was rejected as `over_daily_limit`, with no warning, as
   the ticket asks. But that reason's advice is to send the check again on a later business day.
4. **Should a member be warned of another member's deposit?** This is NOTES.md's open question. Bo sent
   a check that was posted for Ann. He was told `accepted`, with no warning, and posting it got 409.
5. **Should a window keep running while the server is full?** With `STET_MEMORY=100M`, uploads began to
   be refused at about 51,000 items. A good correction in time then got 507, and nothing extends its
   window. Resending, posting, returning and restarting still worked.
6. **Is it still right to trust the upload?** You settled that the record is trusted. A made-up record
   for 900.00, with the line `T7T` and two images of three bytes each, was accepted and could be posted.

## 2027-01-07, second review, at afd452c

**No bug found.** This one looked where the first didn't. It used the built server, apart from the
clock and disk faults marked as simulated, which ran the real `main` in tests that aren't committed.

- **The clock (simulated):** set back a day across a restart, and a year ahead and then put right. The
  limit, the list's order and the day's figures held. A mail refused for 29 days and 23 hours was sent.
- **The disk:** free space reported as nearly none, and (simulated) full, and failing syncs. Refused
  writes saved nothing, and uploads went through once it was mended.
- **Upgrades,** from builds of ad6ae30, 265c59f and 82a7cd3. Keys, images, open windows and waiting mail
  all carried over, and going back was refused where it would lose data. Repeated kills while 36,000
  earlier postings were being upgraded left the figures right.
- **Files:** with the data folder or the store removed, moved or replaced in use, deposits got 503. A
  changed, swapped or missing image was never sent as good. A copy taken while busy opened, and kills
  and hang-ups left no stray images.
- **Mail:** port 465, `SMTP_LOGIN` with odd and wrong passwords, and 40 members with full mailboxes,
  who held up another's mail by 9 s at most.
- **Requests:** forms in the style of OkHttp and .NET, images that resemble the boundary, 19 MB records,
  ranges, a slow download, 60 stalled uploads, spellings of `allow_duplicate`, tellers' repeated keys,
  emptying the queue while paging it, running behind a proxy, and odd settings.
- **Size:** with 440,000 items in one day, its figures took under 0.5 s, even while uploads arrived.

Not tried: a disk that's really full, and a real relay or capture app.

### For the owner to decide

These follow on from the six above.

7. **Should a window keep running while its mail is held up?** The relay was down for 73 hours after
   Ann's rejection (simulated). She was then mailed "You can correct it once, in the app, before" a
   time that had passed, and her correction got 409 `window_closed`. Her upload's reply did give the
   deadline. A full disk, like full memory in 5, also refuses a correction while its window runs.
8. **Should a resend get through when the disk is full?** Ann's 10.00 was accepted under the key `a`.
   With no room left, resending it got 507, "there's no room to save it". README.md warns of 507, but if
   her first reply was lost, she'd think that the check wasn't deposited.
9. **Should a correction have to be of the same check?** Ann's rejected 5.00, with the line `111`, was
   corrected with a good 900.00, with the line `222`, and accepted. If she picks the wrong check, the
   item shows `accepted`, though the first check was never deposited. No document mentions this.
10. **Should a member be told to send a check again when it can't fit?** Ann's limit was 1,000. Her
    700.00 was posted, and returned that day as `unreadable_image`, whose mail says to send it as a new
    deposit. That was rejected as `over_daily_limit`, since a return after posting frees nothing.
11. **Should a late holiday give a second limit?** Ann's 1,000.00 used her whole limit for Friday the
    8th, before that day began. The 8th was then added to `HOLIDAYS`, and another 1,000.00 was accepted
    at once, for Monday the 11th. The first still counts toward a day on which you're closed.
12. **How slow a relay should be borne?** With one that took 10 s over each reply, an invitation
    arrived in 70 s. An acceptance's mail was cut off after a minute at every try, and hadn't arrived
    after eight minutes. Each try was logged. At 5 s a reply, both arrived.
13. **Should a wrong clock have lasting effects?** You settled that setting it back can reopen a window,
    and it did. But a clock that was a year ahead for two minutes, while the relay was down, had a
    waiting mail given up for good, which was logged. And an item rejected under such a clock stayed
    correctable for a year after it was put right. Both were simulated.
14. **Should the server start when its new teller can't be added?** `FORMER_STAFF` named the only
    teller, and `STAFF_EMAIL` named Ann, who was a member already. It started with no working staff,
    and only logged a warning, as it does for a `STAFF_PASSWORD` that's too short. Starting again with
    a new address and a good password mends it.
15. **Should restoring a backup let a former teller back in?** README.md warns of this. After a restore
    without `FORMER_STAFF`, their old token listed the queue. With the setting, it got 401.
