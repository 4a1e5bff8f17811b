# Notes

## Open questions

- **What of the members whom a former teller enrolled?** `FORMER_STAFF` shuts out staff accounts only.
  A teller who enrolled an address of their own before leaving keeps that member account, and can
  deposit with it, though it sees nobody else's items. Staff can set its limit to 0, but no route
  lists members or closes their accounts.

## What must always hold

1. A check is accepted only if the amount that I keyed is the amount that was read, to the cent, and
   its back is endorsed. If it's rejected, I'm told every reason, and no false one.
2. However much I've deposited before, I can correct a rejected item once, within its window. A second
   or a late correction changes nothing, and nor does a correction of an item that was accepted.
3. My accepted deposits on one business day never add up to more than my daily limit, as it is at the
   time of each acceptance. Each counts toward the business day on which it was decided.
4. Each accepted item is queued for posting once, and a rejected one never is. Resending an upload
   whose reply was lost doesn't deposit it twice, and no other upload passes for a resend.
5. I'm mailed at each decision.
6. No other member can see or change my items or their images, or learn of them or of my limit from
   a reply. Only staff can change my limit.
7. I never make more new items on one business day than the cap allows, even with uploads that arrive
   together.
8. Staff who have been shut out can never again see or change anything.

## Other rules that a user would notice

- The correction window and the calendar are settings. By default the window is 72 hours, and business
  days are Monday to Friday in UTC.
- The capture record is trusted. The service doesn't read the images, and nothing signs the record.
- A lowered limit takes nothing back, so a day's total can be above the new limit.
- A check that would go over the daily limit is rejected whole, by its keyed amount. It can be
  corrected like any other rejected item.
- The cap, `DAILY_ITEMS`, counts accepted and rejected items, by the business day of their first
  upload. Past it, a deposit gets 429 `too_many_items`, makes no item, sends no mail, keeps no image
  and doesn't use up its key. An unreadable form or a reused key gets its own answer first. The
  429's `Retry-After` is the time until that business day ends, but at most a day.
- Corrections, resends and refused uploads don't count toward the cap, and it never refuses a
  correction or a resend.
- A deposit after the cutoff, or on a weekend or a holiday, counts toward the next business day. A
  correction counts toward the business day on which it arrives.
- A correction at the very moment that the window ends is late. It's timed when the whole upload has
  arrived. The window is in clock time, and an item keeps the one that it was rejected with.
- A correction that's rejected is final for that item, though the check can be sent as a new one.
- A form that can't be read gets a 4xx. It makes no item, sends no mail, and doesn't use up a
  correction. A refused correction isn't mailed either.
- An upload that's resent under its key gets the item as it is now, however much later. A different
  upload under that key gets 409 `key_reused`. Without a key, each upload is a new one. A key that's
  empty, or over 255 bytes, gets 400.
- A check that's deposited twice is judged like any other, and the queue marks it. Of the items with
  one account line and amount, all but the first to be accepted are marked, even if the clock was set
  back between them.
- Windows, business days and the order of the queue follow the machine's clock, so setting it back can
  reopen a window.
- Each entry of the queue has its member's address, as well as their id.
- A decision's mail is retried for 30 days, even if the relay refuses it, as for a full mailbox. Then
  it's given up, which is logged. Mails may arrive twice, out of order or after the window has ended,
  and never have the account line.
- Only an image's first bytes are checked. No amount or limit is over $99,999,999.99, and an account
  line has at most 200 bytes.
- Items and images are kept for good. No member has a quota for life, of images or of bytes.
- Enrolling an address again before its member has chosen a password replaces their limit and their
  code. After that it gets 409.
- Staff can't deposit. A member's account can't be closed, but a limit of 0 gets every check rejected.
- The staff in `FORMER_STAFF` are shut out before any request is answered. Their tokens get 401, and no
  login or new password lets them back in, even if the setting is dropped or `STAFF_EMAIL` names them.
- If `FORMER_STAFF` has an address that wasn't a staff account before this start, the server names it
  and doesn't start. That start shuts nobody out, and adds no staff.
