# Remote deposit intake

An HTTP service to which a credit union's members upload photographs of checks. It queues good items
for posting, rejects the others with every reason, allows a rejected item one correction, and mails
the member at each decision. Staff record that an item was posted or return it to its member, and
balance each business day. It keeps its data and the images in one folder.

## Running it

    stet build
    SMTP=log MAIL_FROM=deposits@example.com \
      STAFF_EMAIL=teller@example.com STAFF_PASSWORD='a long password' tmp/main

| Setting | Meaning | Default |
|-|-|-|
| `SMTP` | The mail relay's HOST:PORT, or `log` to print mail while you try it. The relay must offer TLS, from the start on port 465, or by STARTTLS on any other. It may take up to 15 seconds over each reply | needed |
| `SMTP_LOGIN` | user:password@HOST, if the relay needs a login | none |
| `MAIL_FROM` | The address that mail comes from | needed |
| `STAFF_EMAIL`, `STAFF_PASSWORD` | Adds a staff account at startup, once for each address. If the address never was staff and can't be added, the server names the setting at fault and doesn't start | none |
| `FORMER_STAFF` | Addresses of staff to shut out at startup, with commas between. **It can't be undone,** even by dropping the setting. An address that never was staff stops the server from starting | none |
| `CORRECTION_WINDOW` | How long after its rejection an item may be corrected, from `1s` to `365d` | `72h` |
| `DAILY_ITEMS` | How many new items a member may make on one business day, accepted or rejected, from 1 to 100000 | `50` |
| `TIME_ZONE` | The zone of business days, such as `America/Chicago` | UTC |
| `CUTOFF` | The local time at which a business day ends, such as `17:00` | midnight |
| `HOLIDAYS` | Dates that aren't business days, such as `2027-07-05,2027-09-06`. **List a holiday before any deposit counts toward it.** Such a deposit stays on that day, and its member gets a fresh limit for the next | none |
| `HOST`, `PORT`, `DATA` | Where it listens, and its folder | `127.0.0.1`, `8080`, `data` |
| `STET_BEHIND_PROXY` | Set it to `https` behind a proxy that adds TLS. Otherwise all callers count as one, and anyone can use up everyone's requests for a new password | none |

Items and images are kept for good, so watch the disk and the memory: when either is full, everyone's
new uploads get 507, though a resend still gets its item. An item takes about 1.5 KB of memory, and up
to 40 MiB of disk with its correction.
A backup from before someone was shut out would let them back in, so keep them in `FORMER_STAFF`.

**Upgrading from a release that didn't record postings.** The first start marks every item that was
taken off the queue as posted, which takes a few seconds for each 100,000, and needs room on the disk
to save them again. Once any item is marked, posted or returned, going back takes a backup.

**Upgrading from a release that gave no warnings.** Its items stay as they are. Once any new item has
a `deposited_before`, going back takes a backup.

**Upgrading from a release that accepted unread account lines.** Its items stay as they are, so look
for a `?` in the queue's lines before posting. Once any upload has been rejected for its line, going
back takes a backup.

Staff log in and enroll a member. Each login's reply has a `token`, which is `$STAFF` or `$ANN` here.

    curl 127.0.0.1:8080/login --json '{"name": "teller@example.com", "password": "a long password"}'
    curl 127.0.0.1:8080/staff/members -H "Authorization: Bearer $STAFF" \
      --json '{"email": "ann@example.com", "daily_limit": 2500}'

The member is mailed a `$CODE`, chooses a password with it, and deposits a check.

    curl 127.0.0.1:8080/password -d "code=$CODE" -d 'password=her own password'
    curl 127.0.0.1:8080/login --json '{"name": "ann@example.com", "password": "her own password"}'
    curl 127.0.0.1:8080/deposits -H "Authorization: Bearer $ANN" -H 'Idempotency-Key: upload-1' \
      -F front=@front.jpg -F back=@back.jpg -F amount=125.40 \
      -F 'capture={"read_amount": 125.40, "account_line": "T123456780T 4455667U 1001", "endorsement_found": true}'

The reply is the item. Its `status` is `accepted` or `rejected`, and `correctable_until` is a time
while it may be corrected. `original` and `correction` each have an upload's amounts and its
`reasons`, whose codes are `missing_endorsement`, `amount_mismatch`, `over_daily_limit` and
`unreadable_account_line`. The last is for a line that has a `?`, or no digit from 0 to 9.

A correction is refused as a `different_check` if its line's digits differ from the original's, and
neither of its amounts, keyed or read, equals either of the original's. The item can still be
corrected. **A wrong check with an amount in common still passes.**

If the member has deposited the same check before, and that item is waiting or posted, an accepted
item's `deposited_before` has its `id` and `accepted_at`, and the mail warns them. Otherwise it's null.
Of several, it names the earliest. **Other members' items don't count,** since that would give them
away, so only the queue's mark shows a check that two members sent.

Staff then post an accepted item, or return it. They can also return one that's posted.

    curl -X DELETE 127.0.0.1:8080/staff/queue/$ID -H "Authorization: Bearer $STAFF"
    curl 127.0.0.1:8080/staff/deposits/$ID/return -H "Authorization: Bearer $STAFF" \
      --json '{"reason": "unreadable_image", "note": "The front is blurred."}'

The `reason` is `duplicate`, `unreadable_image`, `not_endorsed`, `unpaid` or `other`. The `note` has up
to 500 characters, and `other` needs one that isn't blank. The member is mailed, and the item's
`status` is `returned` for good. If it wasn't posted, it stops counting toward their limit.

An item's `posted` and `returned` are null until that happens. Each then has `at` and `by`, and
`returned` has its `reason` and `note`. `by` is the teller's address, and is null for a member. For an
earlier release's posting, both `at` and `by` are null.

**The capture record is trusted.** The service doesn't read the images, and nothing signs the record.
So a member who bypasses the app can forge it, and have a check accepted with any amount within their
limit, endorsed or not. The images are kept for staff to look at.

## Routes

| Route | Who | What it does |
|-|-|-|
| `POST /deposits` | member | Makes an item, and answers 201 whether it's accepted or rejected. Past `DAILY_ITEMS`, it's refused with 429 `too_many_items` |
| `POST /deposits/:id/correction` | its member | Takes the same form. It's refused with 409 `already_corrected`, `window_closed`, `not_rejected` or `different_check` |
| `GET /deposits` | member | Lists their items, newest first |
| `GET /deposits/:id` | its member, staff | Shows an item |
| `GET /deposits/:id/images/:name` | its member, staff | Sends `front`, `back`, `corrected_front` or `corrected_back` |
| `GET /me` | member | Shows their limit, and how much of it is used |
| `POST /staff/members` | staff | Enrolls a member |
| `GET /staff/members?email=` | staff | Finds a member |
| `GET /staff/members/:id/deposits` | staff | Lists a member's items, newest first |
| `PUT /staff/members/:id/limit` | staff | Sets their `daily_limit` |
| `GET /staff/queue` | staff | Lists the items to post, oldest first, each with its `member_id`, its `member_email` and any `possible_duplicate_of` |
| `DELETE /staff/queue/:id` | staff | Records that an item was posted, and takes it off the queue. If another item of its check is posted and not returned, it's refused with 409 `check_already_posted`, unless `?allow_duplicate=true` |
| `POST /staff/deposits/:id/return` | staff | Returns an item that's waiting or posted. It's refused with 409 `not_accepted` or `already_returned` |
| `GET /staff/days/:date` | staff | Gives the `count` and `amount` of all that was ever `accepted` for a business day, and of what's now `waiting`, `posted`, `returned_before_posting` and `returned_after_posting` |
| `POST /login`, `/logout`, `/forgot`, `/password` | anyone | Sessions and passwords. `/forgot` mails a new code to `name` |
| `GET /healthz` | anyone | Answers 200 while the server is up |

Amounts are dollars, in whole cents. An image is a JPEG or a PNG of up to 10 MiB. A list takes `limit`,
and `from`, which is the `next` of the page before. Give each upload its own `Idempotency-Key`, so
that it can be resent safely.

## What's proved, and what's tested

The proofs take the library's word for how the store keeps rows, and for who is signed in and with
what role. They trust the capture record, the machine's clock and the time zone's data.

**"The same check" means the same amount, and the same digits in the account line.** That matching is
only tested, and every rule below about one check rests on it. **A wrong or extra digit still defeats
the matching,** as does one that's left out with no `?`: the check gets no warning or mark, and can be
posted twice. Different checks for one amount count as the same if their digits run together alike, or
if an earlier release accepted them with none.

**Proved for every route,** and checked again at each change to the data. These are rules about
changes, so they say nothing of what an earlier release saved.
- An accepted item's keyed amount equals its read amount, its record says that it's endorsed, and its
  account line has a digit and no `?`.
- A rejection has every reason that applies, and no other.
- Only an acceptance has a warning, and it never changes. It names another of that member's items, of
  the same check, which was waiting or posted just before. It gives that item's time of acceptance.
- A rejected item is corrected once at most, by its own member, and within the window that it was
  made with. Nothing else changes an item's uploads or decisions, and no item is removed.
- A correction has its line's digits, or a keyed or read amount, in common with its original. Picking
  out a line's digits is only tested.
- A decision has the time at which it was saved. It counts toward the first business day that hadn't
  ended by then, going by the zone, the cutoff and the holidays.
- Each member's total for a business day is the sum of the items accepted for that day, leaving out
  only those returned before posting. Nothing is accepted that would take it past their limit at that
  time. Only staff set a limit.
- No item is made that would give its member more than `DAILY_ITEMS` new ones for that business day.
- An item joins the queue when it's accepted, and at no other time. It leaves when it's posted or
  returned, and in no other way.
- Only staff post or return an item, and that's saved with who they are and when. Neither is ever
  changed or undone. The only postings with no teller are of items that an earlier release took off
  the queue.
- A returned item is never queued or posted again, so it frees its amount once at most.
- A check isn't posted while another item of it is posted and not returned, unless the posting is
  saved as an allowed duplicate.

**Proved of the functions that today's routes call.** That each route calls the right one, passes it
the right request and sends back its answer is only tested. Nor do these proofs promise that a request
gets through: it can still get 507 if the disk or the memory is full, or 500 if the saved queue or
totals disagree with the items.
- An enrolled member's upload makes an item whenever they're below the day's cap. It's accepted
  whenever it's also endorsed, its amounts match, its line has a digit and no `?`, and it fits their
  limit.
- Their first correction of a rejected item is taken whenever it's in time and has something in common
  with the original, however many items they have. It's refused as a different check just when it's in
  time and has nothing in common.
- A refused deposit, correction, posting or return changes no item or total. A member whose upload is
  taken gets back the item that was saved.
- An accepted upload has a warning whenever its member has an item of that check that's waiting or
  posted, and it names the one with the earliest time. Whether an upload is accepted, counted, queued
  or posted doesn't depend on a warning.
- An upload under a key that its member has used is never taken as new. It counts as a resend just
  when it goes to the same place, with the same amount, record and hashes of both images.
- A queued item is posted whenever its teller allows a duplicate, or no other item of its check is
  posted and not returned. A refusal for a duplicate names such an item.
- An accepted item can always be returned once, and is saved with the reason and the note given.
- Each item that was ever accepted for a day is in exactly one of its four groups, and no other item
  is in any. Each group has its items' exact count and amount, and the four add up to `accepted`.
- A member is shown their own limit, and their own total for the day that's asked about.
- An item is shown to its member and to staff, and to nobody else. In a member's view of it, `by` is
  always null.
- The queue lists only items that are waiting, and a member's list has only that member's items, each
  as it was saved. That these lists leave nothing out and are in order, and that their pages give
  nothing away, is only tested.
- What a member is told when they ask for an item or their limit, deposit, correct or resend doesn't
  depend on anyone else's items, totals or limit. That includes refusals, but not how long a reply
  takes or how a new id is made.

**Proved of startup:**
- There's no quota on how many images are kept, or on their total size.
- No request is answered until the step that shuts out former staff has succeeded. That it finds the
  right accounts and keeps them out is only tested, though the program doesn't compile if any code
  enables an account again.
- No request is answered until the step that adds `STAFF_EMAIL` has succeeded, and that step comes
  after the one that shuts out former staff. That it fails when it should is only tested.
- No request is answered until the step that marks earlier releases' postings has succeeded. It finds
  just the items that left the queue with no record. That it goes on to mark them all is only tested.

**Mail is mostly not proved.** Each change that decides or returns is checked, as it's saved, to leave
mail waiting for that member. It's proved that such a mail counts as sent only if the relay took it.
That there's one for each decision and return, what it says, that it's retried and that every mail
gets through a slow relay are only tested.

**Only tested:** reading the form, its key and the settings, signing in, which accounts are staff,
keeping and sending images, answering a resend when the disk is full, the queue's marks, checking a
return's body, finding addresses, and what replies say. The tests include crashes, power losses and
requests that race. They compare the server with a plain model, and check that no reply to another
member or a guest shows a member's deposit, rejection, correction, posting, return or change of limit.
Scripts open data that the last three releases saved.
