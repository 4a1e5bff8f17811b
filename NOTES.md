# Notes

## What must always hold

1. A check is accepted only if the amount that I keyed is the amount that was read, to the cent, its
   back is endorsed, and its account line has a digit and no `?`. If it's rejected, I'm told every
   reason, and no false one.
2. However much I've deposited before, I can correct a rejected item once, within its window. A second
   or a late correction changes nothing, and nor does a correction of an item that was accepted.
   My one correction, in time, is refused as a different check just when it has nothing in common with
   the original: neither its line's digits nor any amount. I can then still correct the item.
3. My accepted deposits on one business day, leaving out only those returned before posting, never
   add up to more than my daily limit, as it is at the time of each acceptance. Each counts toward the
   business day on which it was decided.
4. Each accepted item is queued for posting once, and a rejected one never is. Resending an upload
   whose reply was lost doesn't deposit it twice, and no other upload passes for a resend. A resend
   gets its item, however full the disk is.
5. I'm mailed at each decision, and when an item is returned. Every mail, even a code, gets through a
   relay that takes up to 15 seconds over each reply.
6. No other member can see or change my items or their images, or learn of them or of my limit from
   a reply. Only staff can change my limit.
7. I never make more new items on one business day than the cap allows, even with uploads that arrive
   together.
8. Staff who have been shut out can never again see or change anything.
9. A check is never posted while another item of it stands posted, unless the teller allows it, even
   when tellers act at once. An item stands posted until it's returned.
10. A returned item is never queued or posted again, and gives back my limit once at most.
11. Each item that was ever accepted is in exactly one of its day's four groups, and they add up to
    `accepted`.
12. Only staff post or return an item, and I'm never shown which teller did.
13. A warning that my check was deposited before changes no decision, total or posting.
14. A warning always names a different item of mine, of the same check, which was waiting or posted
    when this one was accepted. It's settled then, and never changes. A rejected item has none.

## Other rules that a user would notice

- The correction window and the calendar are settings. By default the window is 72 hours, and business
  days are Monday to Friday in UTC.
- The capture record is trusted. The service doesn't read the images, and nothing signs the record.
- `unreadable_account_line` is listed after any other reasons. Only 0 to 9 count as digits. An item
  that an earlier release accepted with such a line stays accepted, and can be posted or returned.
- A lowered limit takes nothing back, so a day's total can be above the new limit.
- A check that would go over the daily limit is rejected whole, by its keyed amount. It can be
  corrected like any other rejected item.
- The cap, `DAILY_ITEMS`, counts all items, even returned ones, by the business day of their first
  upload. Past it, a deposit gets 429 `too_many_items`, makes no item, sends no mail, keeps no image
  and doesn't use up its key. An unreadable form or a reused key gets its own answer first. The
  429's `Retry-After` is the time until that business day ends, but at most a day.
- Corrections, resends and refused uploads don't count toward the cap, and it never refuses a
  correction or a resend.
- A deposit after the cutoff, or on a weekend or a holiday, counts toward the next business day. A
  correction counts toward the business day on which it arrives.
- A correction at the very moment that the window ends is late. It's timed when the whole upload has
  arrived. The window is in clock time, and an item keeps the one that it was rejected with.
- `different_check` comes after every other refusal. It keeps no image, and doesn't use up its key.
  Two lines with no digits have the same digits, and a read amount of 0 is an amount like any other.
- A correction that's rejected is final for that item, though the check can be sent as a new one.
- A form that can't be read gets a 4xx. It makes no item, sends no mail, and doesn't use up a
  correction. A refused correction isn't mailed either.
- An upload that's resent under its key gets the item as it is now, however much later. A different
  upload under that key gets 409 `key_reused`. Both hold even if the disk is full or failing. Without a
  key, each upload is a new one. A key that's empty, or over 255 bytes, gets 400.
- A check that's deposited twice is judged like any other, and the queue marks it. Of the items with
  one account line and amount, all but the first to be accepted are marked, even if the clock was set
  back between them. Posting or returning an item changes no mark.
- `deposited_before` matches checks as the marks do, but only among the member's own items, even when
  staff ask. Of those that are waiting or posted, it names the one with the earliest time of
  acceptance. If the clock was set back, that time can be after the new item's own.
- Items that earlier releases accepted have no warning, but a new item's warning can name one.
- The mail for an acceptance with a warning has one more paragraph, with the earlier item's time and
  reference. It's sent as it was settled, even if that item has been returned since.
- Posting matches checks as the marks do, across all members. It sends no mail, and the status stays
  `accepted`. An item that isn't waiting gets 404, even if its check is posted.
- Every item that an earlier release took off the queue counts as posted, with no time and no teller.
- An item that's waiting or posted can be returned, however old. Its uploads, decisions and images
  stay, and a correction gets the refusal that it would have got before.
- A return before posting frees the item's amount on the business day that it counted toward, and on
  no other. A return after posting frees nothing.
- A return's note has at most 500 Unicode code points, and is kept and mailed as the teller wrote it.
  A null note is no note. A blank one will do for any reason but `other`, and isn't mailed.
- A return's body is checked before its item, so a bad one gets 400 whatever the id. One over 64 KiB
  gets 413, as on the other routes.
- A return's mail has the amount, the reference, the reason and any note. For `unreadable_image` and
  `not_endorsed` it says to send the check as a new deposit, and otherwise to contact us. Mails about
  the item's decisions still go out, and say what they would have said.
- A day's figures go by the business day that each item counts toward, so an accepted correction is in
  the day of the correction. Any real date can be asked for, even one that's no business day.
- Windows, business days and the order of the queue follow the machine's clock, so setting it back can
  reopen a window.
- Each entry of the queue has its member's address, as well as their id.
- A mail about an item is retried for 30 days, even if the relay refuses it, as for a full mailbox.
  Then it's given up, which is logged. Mails may arrive twice, out of order or after the window has
  ended, and never have the account line, unless a teller puts it in a note.
- Only an image's first bytes are checked. No amount or limit is over $99,999,999.99, and an account
  line has at most 200 bytes.
- Items and images are kept for good. No member has a quota for life, of images or of bytes.
- Enrolling an address again before its member has chosen a password replaces their limit and their
  code. After that it gets 409.
- Staff can't deposit. A member's account can't be closed, but a limit of 0 gets every check rejected.
  That's also how to stop a member whom a former teller enrolled, since those members stay.
- The staff in `FORMER_STAFF` are shut out before any request is answered. Their tokens get 401, and no
  login or new password lets them back in, even if the setting is dropped or `STAFF_EMAIL` names them.
- If `FORMER_STAFF` has an address that wasn't a staff account before this start, the server names it
  and doesn't start. That start shuts nobody out, and adds no staff.
- If `STAFF_EMAIL` never was staff and can't be added, the server exits with 2, having shut out
  `FORMER_STAFF`. It names `STAFF_EMAIL` for a member's or an invitee's address, for text that's no
  address, or if the account can't be saved. It names `STAFF_PASSWORD` for one that's missing, too
  short or too common. If both are at fault, it names the address.
- If `STAFF_EMAIL` is or was staff, or is unset or empty, `STAFF_PASSWORD` is ignored. The server then
  starts even if that leaves it with no teller.
