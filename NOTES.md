# Notes

## What must always hold

1. A check is accepted only if the amount that I keyed is the amount that was read, to the cent, its
   back is endorsed, and its account line has a digit and no `?`. If it's rejected, I'm told every
   reason, and no false one.
2. However much I've deposited before, I can correct a rejected item once, within its window. A second
   or a late correction changes nothing, and nor does a correction of an item that was accepted.
   My one correction, in time, is refused as a different check just when it has nothing in common with
   the original: neither its line's digits nor any amount. I can then still correct the item.
3. My accepted deposits on one business day, leaving out only those returned before posting, never
   add up to more than my daily limit, as it is at the time of each acceptance. Each counts toward the
   business day on which it was decided.
4. Each accepted item is queued for posting once, and a rejected one never is. Resending an upload
   whose reply was lost doesn't deposit it twice, and no other upload passes for a resend. A resend
   gets its item, however full the disk is.
5. I'm mailed at each decision, and when an item is returned. Every mail, even a code, gets through a
   relay that takes up to 15 seconds over each reply.
6. No other member can see or change my items or their images, or learn of them or of my limit from
   a reply. Only staff can change my limit.
7. I never make more new items on one business day than the cap allows, even with uploads that arrive
   together.
8. Staff who have been shut out can never again see or change anything.
9. A check is never posted while another item of it stands posted, unless the teller allows it, even
   when tellers act at once. An item stands posted until it's returned.
10. A returned item is never queued or posted again, and gives back my limit once at most.
11. Each item that was ever accepted is in exactly one of its day's four groups, and they add up to
    `accepted`.
12. Only staff post or return an item, and I'm never shown which teller did.
13. A warning that my check was deposited before changes no decision, total or posting.
14. A warning always names a different item of mine, of the same check, which was waiting or posted
    when this one was accepted. It's settled then, and never changes. A rejected item has none.

## Other rules that a user would notice

Uploads
- Only an image's first bytes are checked. No amount or limit is over $99,999,999.99, and an account
  line has at most 200 bytes. `unreadable_account_line` is listed after any other reasons.
- A form that can't be read gets a 4xx. Like any upload that's refused, it makes no item, sends no mail,
  keeps no image, and uses up no correction, key or part of the cap.
- A resend gets the item as it is now, however much later, and a different upload under its key gets
  409 `key_reused`. Both hold even if the disk is full or failing. Without a key, each upload is a new
  one. A key that's empty, or over 255 bytes, gets 400.

Corrections
- A correction is timed when the whole upload has arrived, and is late at the very moment that the
  window ends. The window is in clock time, and an item keeps the one that it was rejected with.
- `different_check` comes after every other refusal. Two lines with no digits have the same digits, and
  a read amount of 0 is an amount like any other.
- A correction that's rejected is final for that item, though the check can be sent as a new one.

Limits and days
- A check that would go over the daily limit is rejected whole, by its keyed amount. A lowered limit
  takes nothing back, so a day's total can be above it.
- An accepted correction counts toward its own business day, both in the limit and in the day's figures.
  A return before posting frees the amount on the day that it counted toward, and on no other.
- The cap counts each item once, even if it's returned, on the business day of its first upload. It
  never refuses a correction or a resend, and an unreadable form or a reused key gets its own answer
  first. The 429's `Retry-After` is the time until that business day ends, but at most a day.
- Staff can ask for any real date's figures, even if it's no business day.

Duplicates, posting and returns
- A check that's deposited twice is judged like any other. Of the items with one amount whose lines
  match by their digits, the queue marks all but the first to be accepted, even if the clock was set
  back between them. Posting or returning an item changes no mark.
- `deposited_before` is the same when staff ask. It goes by the time of acceptance, so if the clock was
  set back, the time that it gives can be after the new item's own.
- Posting sends no mail. An item that isn't waiting gets 404, even if its check is posted.
- An item can be returned however old it is. It keeps its uploads, decisions and images, and a
  correction gets the refusal that it would have got before.
- A return's body is checked before its item, so a bad one gets 400 whatever the id, and one over
  64 KiB gets 413, as on every route but the uploads. Its note is measured in Unicode code points, and
  is kept as the teller wrote it. A null note is no note.

Mail
- A mail says what was so at its decision or return, whatever has happened since. It never has the
  account line, unless a teller puts it in a note. A warning gives the earlier item's time and reference.
- A return's mail has the amount, the reference, the reason and any note that isn't blank. For
  `unreadable_image` and `not_endorsed` it says to send the check as a new deposit, and otherwise to
  contact us.
- A mail about an item is retried for 30 days, even if the relay refuses it, as for a full mailbox.
  Then it's given up, which is logged. Mails may arrive twice, out of order or after the window has
  ended.

Accounts and startup
- Enrolling an address again before its member has chosen a password replaces their limit and their
  code. After that it gets 409.
- Staff can't deposit. A member's account can't be closed, but a limit of 0 gets every check rejected.
  That's also how to stop a member whom a former teller enrolled, since those members stay.
- Staff in `FORMER_STAFF` get 401 for their tokens, and stay out even if `STAFF_EMAIL` names them. If
  it has an address that wasn't staff before this start, the server names it, and that start shuts
  nobody out and adds no staff.
- If `STAFF_EMAIL` is or was staff, or is unset or empty, `STAFF_PASSWORD` is ignored, and the server
  starts even with no teller. If a new teller can't be added, the server exits with 2, having shut out
  `FORMER_STAFF`. It names `STAFF_EMAIL` for a member's or an invitee's address, for text that's no
  address, or if the account can't be saved. Otherwise it names `STAFF_PASSWORD`, for one that's
  missing, too short or too common.
