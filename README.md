# Remote deposit intake

This is an HTTP service to which a credit union's members upload photographs of checks. It queues good
items for posting, rejects the others with every reason, and allows a rejected item one correction.
Staff record that an item was posted or return it to its member, and balance each business day. The
member is mailed at each decision and each return.

## Try it

Run this in a shell at the top of the checkout. It needs `stet` and `curl`, and the first build takes a
few minutes. It enrolls a member, has her check rejected, corrects it and posts it.

```sh
# Start the server with one teller. Its data and its log, which has the mail, go in a new folder.
stet build
work=$(mktemp -d)
url=http://127.0.0.1:${PORT:-8080}
DATA="$work/data" SMTP=log MAIL_FROM=deposits@example.com \
  STAFF_EMAIL=teller@example.com STAFF_PASSWORD='a long password' tmp/main >"$work/log" 2>&1 &
server=$!
curl -s -o /dev/null --retry 30 --retry-delay 1 --retry-connrefused "$url/healthz"

call() { curl -sS -w '\n' "$@"; }
field() { grep -o "\"$1\":\"[^\"]*" | head -n 1 | cut -d '"' -f 4; }
log_in() { call "$url/login" -d "name=$1" -d "password=$2" | field token; }

# The teller enrolls Ann, who chooses a password with the code that she's mailed.
staff=$(log_in teller@example.com 'a long password')
call "$url/staff/members" -H "Authorization: Bearer $staff" \
  --json '{"email": "ann@example.com", "daily_limit": 2500}'
until code=$(grep -Eo ' [0-9a-z]{32}$' "$work/log"); do sleep 1; done
call "$url/password" -d "code=${code# }" -d 'password=her own password'
ann=$(log_in ann@example.com 'her own password')

# The app reads 125.40 from her check. A JPEG's first bytes stand in for both photographs.
printf '\377\330\377' >"$work/check.jpg"
upload() {
  call "$url$1" -H "Authorization: Bearer $ann" -H "Idempotency-Key: $2" -F "amount=$3" \
    -F "front=@$work/check.jpg" -F "back=@$work/check.jpg" \
    -F 'capture={"read_amount": 125.40, "account_line": "T123456780T 4455667U 1001", "endorsement_found": true}'
}

# She keys 152.40, so the item is rejected. Her correction is accepted.
upload /deposits upload-1 152.40 | tee "$work/item"
id=$(field id <"$work/item")
upload "/deposits/$id/correction" upload-2 125.40

# The teller posts it, and looks at the result.
call -X DELETE "$url/staff/queue/$id" -H "Authorization: Bearer $staff"
call "$url/deposits/$id" -H "Authorization: Bearer $staff"
kill "$server"
```

The last reply is the item, whose `status` is `accepted`. Its `original` was rejected for
`amount_mismatch`, its `correction` has no `reasons`, and `posted` says when and by whom it was posted.

## What's proved, and what's only tested

The proofs take the library's word for how rows are stored, and for who is signed in and with what
role. They trust the machine's clock and the time zone's data. **The capture record is trusted too.**
The service doesn't read the images, and nothing signs the record. So a member who bypasses the app can
have a check accepted for any amount within their limit, endorsed or not. Staff can look at the images.

"The same check" means the same amount, and the same digits in the account line. That matching is only
tested, and every rule that compares lines or checks rests on it. **A wrong or extra digit defeats the
matching,** as does one that's left out with no `?`. Such a check gets no warning or mark, and can
be posted twice. Different checks for one amount count as the same if their digits run together alike,
or if an earlier release accepted them with none.

**These are proved for every route,** and checked again at each change. They say nothing of what an
earlier release saved.
- An upload is accepted only if its amounts match, its record says that it's endorsed, and its line has
  a digit and no `?`. A rejection has every reason that applies, and no other.
- Only its member corrects a rejected item, once at most, within its window, and with an upload that
  has its line's digits or an amount in common. Nothing else changes a decision, and no item is removed.
- A decision counts toward the first business day that hadn't ended when it was saved. No acceptance
  takes a member's total for that day past their limit at the time, and no new item takes them past
  `DAILY_ITEMS`. Only a return before posting lowers a total, and only staff set a limit.
- An item joins the queue just when it's accepted, and leaves just when it's posted or returned. Only
  staff post or return it, apart from marking an earlier release's postings, and neither is ever undone.
  A returned item is never queued or posted again.
- A check isn't posted while another item of it is posted and not returned, unless the posting is saved
  as an allowed duplicate.
- A warning names another of the member's items, of the same check, that was waiting or posted.

**These are proved of the functions that today's routes call.** That each route calls the right one,
passes it the right request and sends back its answer is only tested. A request can still get 507 if the
disk or the memory is full, or 500 if the saved queue or totals disagree with the items.
- An enrolled member's deposit below the cap, or a correction that the rules above allow, is always
  taken. It's accepted whenever no reason to reject it applies.
- A queued item can be posted unless it's a duplicate that the teller hasn't allowed, and an accepted
  item can be returned once. A refused deposit, correction, posting or return changes no item or total.
- An acceptance has a warning whenever its member has a waiting or posted item of that check, and it
  names the earliest.
- An upload counts as new just when its member hasn't used its key. Otherwise it's a resend just when
  it goes to the same place, with the same amount, record and hashes of both images.
- A day's figures count each item that was ever accepted for it in exactly one group, and add up.
- An item is shown only to its member and to staff, and `by` is always null in a member's view of it.
  The queue lists only waiting items, and a member's list has only their own.
- What a member is told when they ask for an item or their limit, or upload, doesn't depend on other
  members' items, totals or limits. That doesn't cover how long a reply takes, or how an id is made.

It's also proved that images have no quota, and that no request is answered until three steps have
succeeded: shutting out former staff, adding `STAFF_EMAIL` and marking an earlier release's postings.
That those steps do their jobs is only tested.

**Mail is mostly not proved.** A mail about an item is proved to count as sent only if the relay took
it, and each decision or return is checked, as it's saved, to leave mail waiting. That there's one mail
for each, what it says, its retries and getting through a slow relay are only tested.

**The rest is only tested.** That includes reading requests and settings, signing in, who is staff,
keeping images, resending when the disk is full, the queue's marks, restoring a backup and the words of
replies. So is that lists are complete and in order, and that their pages give nothing away. The tests
include crashes, power losses and races, compare the server with a plain model, and open data that four
earlier releases saved. `stet prove` runs the proofs, and `stet test --scripts` runs the tests.

## Settings

| Setting | Meaning | Default |
|-|-|-|
| `SMTP` | The mail relay's HOST:PORT, or `log` to print mail while you try it. The relay must offer TLS, from the start on port 465, or by STARTTLS on any other. It may take up to 15 seconds over each reply | needed |
| `SMTP_LOGIN` | user:password@HOST, if the relay needs a login | none |
| `MAIL_FROM` | The address that mail comes from | needed |
| `STAFF_EMAIL`, `STAFF_PASSWORD` | Adds a staff account at startup, once for each address. If the address never was staff and can't be added, the server names the setting at fault and doesn't start | none |
| `FORMER_STAFF` | Addresses of staff to shut out at startup, with commas between. **It can't be undone,** even by dropping the setting. An address that never was staff stops the server from starting | none |
| `CORRECTION_WINDOW` | How long after its rejection an item may be corrected, from `1s` to `365d` | `72h` |
| `DAILY_ITEMS` | The cap on how many new items a member may make on one business day, accepted or rejected, from 1 to 100000 | `50` |
| `TIME_ZONE` | The zone of business days, which are Monday to Friday, such as `America/Chicago` | UTC |
| `CUTOFF` | The local time at which a business day ends, such as `17:00` | midnight |
| `HOLIDAYS` | Dates that aren't business days, such as `2027-07-05,2027-09-06`. **List a holiday before any deposit counts toward it.** Such a deposit stays on that day, and its member gets a fresh limit for the next | none |
| `HOST`, `PORT`, `DATA` | Where it listens, and the folder for its data and images | `127.0.0.1`, `8080`, `data` |
| `STET_BEHIND_PROXY` | Set it to `https` behind a proxy that adds TLS. Otherwise all callers count as one, and anyone can use up everyone's requests for a new password | none |

## Routes

| Route | Who | What it does |
|-|-|-|
| `POST /deposits` | member | Makes an item, and answers 201 whether it's accepted or rejected. Past `DAILY_ITEMS`, it's refused with 429 `too_many_items` |
| `POST /deposits/:id/correction` | its member | Takes the same form. It's refused with 409 `already_corrected`, `window_closed`, `not_rejected` or `different_check` |
| `GET /deposits` | member | Lists their items, newest first |
| `GET /deposits/:id` | its member, staff | Shows an item |
| `GET /deposits/:id/images/:name` | its member, staff | Sends `front`, `back`, `corrected_front` or `corrected_back` |
| `GET /me` | member | Shows their limit, and how much of it is used |
| `POST /staff/members` | staff | Enrolls a member |
| `GET /staff/members?email=` | staff | Finds a member |
| `GET /staff/members/:id/deposits` | staff | Lists a member's items, newest first |
| `PUT /staff/members/:id/limit` | staff | Sets their `daily_limit` |
| `GET /staff/queue` | staff | Lists the items to post, oldest first, each with its `member_id`, its `member_email` and any `possible_duplicate_of` |
| `DELETE /staff/queue/:id` | staff | Records that an item was posted, and takes it off the queue. If any member's item of the same check is posted and not returned, it's refused with 409 `check_already_posted`, unless `?allow_duplicate=true` |
| `POST /staff/deposits/:id/return` | staff | Returns an item that's waiting or posted, given a `reason` and any `note`. It's refused with 409 `not_accepted` or `already_returned` |
| `GET /staff/days/:date` | staff | Gives the `count` and `amount` of all that was ever `accepted` for a business day, and of what's now `waiting`, `posted`, `returned_before_posting` and `returned_after_posting` |
| `POST /login`, `/logout`, `/forgot`, `/password` | anyone | Sessions and passwords. `/forgot` mails a new code to `name` |
| `GET /healthz` | anyone | Answers 200 while the server is up |

Amounts are dollars, in whole cents. An image is a JPEG or a PNG of up to 10 MiB. Give each upload its
own `Idempotency-Key`, so that it can be resent safely. A list takes `limit`, which is 50 by default and
from 1 to 200, and `from`, which is the `next` of the page before.

An upload is rejected for `missing_endorsement`, `amount_mismatch`, `over_daily_limit` or
`unreadable_account_line`, which is a line with a `?` or no digit from 0 to 9. The item's
`correctable_until` is a time while it may be corrected. A correction is refused as a `different_check`
if its line's digits differ from the original's, and neither of its amounts, keyed or read, equals
either of the original's. **A wrong check with an amount in common still passes.**

If the member has a waiting or posted item of the same check, an accepted item's `deposited_before` has
the `id` and `accepted_at` of the earliest, and the mail warns them. **Other members' items don't
count,** since that would give them away, so only the queue's mark shows a check that two members sent.

A return's `reason` is `duplicate`, `unreadable_image`, `not_endorsed`, `unpaid` or `other`. Its `note`
has up to 500 characters, and `other` needs one that isn't blank. The item's `status` is then `returned`
for good. An item's `posted` and `returned` are null until that happens. Each then has `at` and `by`,
and `returned` has its `reason` and `note`. `by` is the teller's address, and is null for a member.

## Keeping it running

**Watch the disk and the memory,** since items and images are kept for good. An item takes about 1.5 KB
of memory, and up to 40 MiB of disk with its correction. When either is full, everyone's new uploads
get 507, though a resend still gets its item. A correction window keeps running while the server is
full, and while the member's mail is held up.

**Keep the clock right.** Windows, business days and the queue's order follow it. Setting it back can
reopen a window. A clock that's ahead can lengthen a window, or have waiting mail given up for good.

**To take a backup,** stop the server and copy its folder, as in `cp -Rp data backup`. **To restore
one,** stop the server, move its folder aside, copy the backup into its place and start it again. All
that was saved after the backup is lost, including the record of what was posted. A backup from before
someone was shut out would let them back in, so keep them in `FORMER_STAFF`.

## Upgrading

Take a backup first. An earlier release's items stay as they are, except as this table says.

| From a release that | What to know | Going back takes the backup once |
|-|-|-|
| Didn't record postings | The first start marks every item that was taken off the queue as posted, with null for `at` and `by`. That takes a few seconds for each 100,000, and needs room on the disk to save them again | Any item is marked, posted or returned |
| Gave no warnings | Its items have no warning, but a new item's warning can name one | Any new item has a `deposited_before` |
| Accepted unread account lines | Such items can still be posted or returned, so look for a `?` in the queue's lines before posting | Any upload has been rejected for its line |

Mail that an earlier release left waiting still goes out. But no earlier release can send the mail
about items that this one leaves waiting, so let that go out before you go back.
