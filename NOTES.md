# Notes

## Open questions

- **Should a check that was already deposited be rejected?** SPEC.md doesn't say so, and doesn't
  promise that an account line has the check's number in it. So a second item with the same account
  line and amount is judged like any other, and the posting queue marks it as a possible duplicate.
  Whoever posts has to look at that mark.
- **How long is the correction window, and what is a business day?** SPEC.md gives neither, so they
  are settings. By default the window is 72 hours, and business days are Monday to Friday in UTC.
- **What if staff lower a limit below what was already accepted that day?** Nothing is taken back,
  and nothing more is accepted. That day's total is then above the new limit, though it was within
  the limit at each acceptance. Refusing the change would keep staff from stopping a member at once.
- **Can the capture record be trusted?** The service doesn't read the images, and nothing signs the
  record, so a member who bypasses the app can write their own. The images are kept for staff.
- **Should a closed window stay closed if the clock is set back?** Today it reopens, so a correction
  that was refused as late can then be taken. Saving the closure would stop that, but a clock that
  ran fast by mistake would then close every open window for good.
- **How much may a member upload?** Rejected uploads are stored too, even with a limit of 0, so one
  member can fill the disk, and a full disk stops everyone's deposits.
- **How do staff lose access?** No route disables an account, so a teller who leaves can still sign
  in, see every check and change limits. Changing `STAFF_EMAIL` only adds another account.
- **How does whoever posts know whose check it is?** The queue gives a member's id, and staff can look
  a member up only by address. So the posting system has to keep the id that enrolling returns.

## What must always hold

1. A check is accepted only if the amount that I keyed is the amount that was read, to the cent, and
   its back is endorsed. If it's rejected, I'm told every reason, and no false one.
2. However much I've deposited before, I can correct a rejected item once, within its window. A second
   or a late correction changes nothing, and nor does a correction of an item that was accepted.
3. My accepted deposits on one business day never add up to more than my daily limit. Each
   counts toward the business day on which it was decided.
4. Each accepted item is queued for posting once, and a rejected one never is. Resending an upload
   whose reply was lost doesn't deposit it twice, and no other upload passes for a resend.
5. I'm mailed at each decision.
6. No other member can see or change my items or their images, or learn of them or of my limit from
   a reply. Only staff can change my limit.

## Other rules that a user would notice

- A check that would go over the daily limit is rejected whole, by its keyed amount. It can be
  corrected like any other rejected item.
- A deposit after the cutoff, or on a weekend or a holiday, counts toward the next business day. A
  correction counts toward the business day on which it arrives.
- A correction at the very moment that the window ends is late. It's timed when the whole upload has
  arrived. The window is in clock time, and an item keeps the one that it was rejected with.
- A correction that's rejected is final for that item, though the check can be sent as a new one.
- A form that can't be read gets a 4xx. It makes no item, sends no mail, and doesn't use up a
  correction. A refused correction isn't mailed either.
- An upload that's resent under its key gets the item as it is now, however much later. A different
  upload under that key gets 409 `key_reused`. Without a key, each upload is a new one. A key that's
  empty, or over 255 bytes, gets 400.
- Of the items for one check, all but the first to be accepted are marked, even if the clock was set
  back between them. Windows, business days and the order of the queue do follow the machine's clock.
- A decision's mail is retried for 30 days, even if the relay refuses it, as for a full mailbox. Then
  it's given up, which is logged. Mails may arrive twice, out of order or after the window has ended,
  and never have the account line.
- Only an image's first bytes are checked. No amount or limit is over $99,999,999.99, and an account
  line has at most 200 bytes.
- Items and images are kept for good. No member has a quota for life, of images or of bytes.
- Enrolling an address again before its member has chosen a password replaces their limit and their
  code. After that it gets 409.
- Staff can't deposit. Accounts can't be closed, but a limit of 0 stops a member's deposits.
