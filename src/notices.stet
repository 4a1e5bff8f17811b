// Mails a member at each decision and each return. state.stet adds the job to the change that saves
// it.
import error
import smtp
import zone { Zone }
import server/jobs
import server/mail
import ./item { EarlierItem, Item, ReturnReason }
import ./mailer { Letter }
import ./policy
import ./state { Notice, database }

// Runs until the server stops.
pub fn send_all(relay: mail.Relay, sender: smtp.Address) {
  state.run_notices(job => send(relay, sender, job))
}

fn send(relay: mail.Relay, sender: smtp.Address, job: jobs.Job<Notice>) {
  // A notice is done with only when the relay has taken its mail.
  claim if succeeds { mail.try_send_smtp returned :done(_) }

  item = database.state().item_for(job)
  member = database.members().get(item.member_id) else panic("no member is ever removed")
  local = policy.current().calendar.zone
  letter = if job.value.is_return {
    write_return_letter(job.value, item, local)
  } else {
    write_letter(job.value, item, local)
  }

  verdict = mailer.try_send(relay, sender, member, job.idempotency_key, letter)

  // A relay refuses mail for a full mailbox, or over its own sending limit, in the same way as for
  // a bad address. So no refusal is final.
  jobs.require_sent(match take verdict {
    :give_up(refusal, _) => :retry(error.with_retry_after(refusal, wait_after_refusal))
    other => other
  })
}

const wait_after_refusal = 10m  // The queue would cut a longer wait down to this.

// A letter is about one decision, even if the item has been corrected or returned since. It leaves
// out the account line, since mail isn't private.
fn write_letter(notice: Notice, item: Item, local: Zone) -> Letter {
  (noun, attempt) = if notice.is_correction {
    ("corrected deposit", item.correction else panic("a correction is saved with its notice"))
  } else {
    ("deposit", item.original)
  }

  verdict = if attempt.is_accepted() { "accepted" } else { "rejected" }
  subject = "Your {noun} of ${attempt.upload.keyed.text().with_commas()} was {verdict}"
  var paragraphs: List<Text> = ["{subject} on {local.format(time_format, attempt.decided_at)}."]
  for reason in attempt.reasons { paragraphs.push(reason.advice()) }

  paragraphs.push(
    if attempt.is_accepted() {
      "It's queued for posting, and counts toward the business day {attempt.business_day}."
    } else if notice.is_correction {
      "It can't be corrected again. Please contact us about this check."
    } else {
      "You can correct it once, in the app, before {local.format(time_format, item.window_ends())}."
    }
  )

  if attempt.deposited_before is some(earlier) { paragraphs.push(warning(earlier, local)) }
  paragraphs.push("Reference: {notice.item_id}")
  Letter { subject, text: paragraphs.join("\n\n") }
}

fn warning(earlier: EarlierItem, local: Zone) -> Text {
  time = local.format(time_format, earlier.accepted_at)
  "This looks like a check that was already deposited, on {time}, with the reference {earlier.id}. "
    + "Please contact us if this was a mistake."
}

fn write_return_letter(notice: Notice, item: Item, local: Zone) -> Letter {
  returned = item.returned else panic("a return is saved with its notice")
  subject = "Your deposit of ${item.latest().upload.keyed.text().with_commas()} was returned"
  var paragraphs: List<Text> = [
    "{subject} on {local.format(time_format, returned.stamp.at)}.",
    in_plain_words(returned.reason),
  ]

  if returned.note is some(note) and not note.is_blank() { paragraphs.push("Our note: {note}") }
  paragraphs.push(next_step(returned.reason))
  paragraphs.push("Reference: {notice.item_id}")
  Letter { subject, text: paragraphs.join("\n\n") }
}

table in_plain_words(reason: ReturnReason) -> Str {
  :duplicate        => "This check had been deposited already."
  :unreadable_image => "We couldn't read the photographs of this check."
  :not_endorsed     => "The back of this check wasn't endorsed."
  :unpaid           => "The bank that this check is drawn on didn't pay it."
  :other            => "We couldn't take this check, for the reason in our note."
}

table next_step(reason: ReturnReason) -> Str {
  :unreadable_image               => "Please take clearer photographs, and send the check as a new deposit."
  :not_endorsed                   => "Please sign the back, and send the check as a new deposit."
  :duplicate or :unpaid or :other => "Please contact us about this check."
}

const time_format: Str = "%a %b %-d, %Y at %H:%M %Z"
