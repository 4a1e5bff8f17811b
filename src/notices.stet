// Mails a member at each decision and each return. outbox.stet adds the job to the change that
// saves it.
import error
import smtp
import zone { Zone }
import server/jobs
import server/mail
import ./item { Attempt, EarlierItem, Item, ReturnReason }
import ./mailer { Letter }
import ./policy
import ./state { Notice, database }

// Runs until the server stops.
pub fn send_all(relay: mail.Relay, sender: smtp.Address) {
  state.run_notices(job => send(relay, sender, job))
}

fn send(relay: mail.Relay, sender: smtp.Address, job: jobs.Job<Notice>) {
  // A notice is done with only when the relay has taken its mail.
  claim if succeeds { mail.try_send_smtp returned :done(_) }

  item = database.state().item_for(job)
  member = database.members().get(item.member_id) else panic("no member is ever removed")
  letter = write_letter(job.value, item, policy.current().calendar.zone)
  verdict = mailer.try_send(relay, sender, member, job.idempotency_key, letter)

  // A relay refuses mail for a full mailbox, or over its own sending limit, in the same way as for
  // a bad address. So no refusal is final.
  jobs.require_sent(match take verdict {
    :give_up(refusal, _) => :retry(error.with_retry_after(refusal, wait_after_refusal))
    other => other
  })
}

const wait_after_refusal = 10m  // The queue would cut a longer wait down to this.

// What a letter has to tell. `subject` says what happened, and `at` when.
data News { subject: Text, at: Moment, details: List<Text> }

// A letter is about one decision or return, whatever has become of the item since. It leaves out
// the account line, since mail isn't private.
fn write_letter(notice: Notice, item: Item, local: Zone) -> Letter {
  News { subject, at, details } = match notice.kind {
    :deposit => {
      deadline = local.format(time_format, item.window_ends())
      if_rejected = "You can correct it once, in the app, before {deadline}."
      news_of_decision("deposit", item.original, if_rejected, local)
    }
    :correction => {
      correction = item.correction else panic("a correction is saved with its notice")
      if_rejected = "It can't be corrected again. Please contact us about this check."
      news_of_decision("corrected deposit", correction, if_rejected, local)
    }
    :return_to_member => news_of_return(item)
  }

  opening = "{subject} on {local.format(time_format, at)}."
  text = "{opening}\n\n{details.join("\n\n")}\n\nReference: {notice.item_id}"
  Letter { subject, text }
}

fn news_of_decision(noun: Str, attempt: Attempt, if_rejected: Str, local: Zone) -> News {
  var details = List<Text>()
  for reason in attempt.reasons { details.push(reason.advice()) }

  details.push(
    if attempt.is_accepted() {
      "It's queued for posting, and counts toward the business day {attempt.business_day}."
    } else {
      if_rejected
    }
  )

  if attempt.deposited_before is some(earlier) { details.push(warning(earlier, local)) }
  verdict = if attempt.is_accepted() { "accepted" } else { "rejected" }
  News { subject: subject_of(noun, attempt, verdict), at: attempt.decided_at, details }
}

fn warning(earlier: EarlierItem, local: Zone) -> Text {
  time = local.format(time_format, earlier.accepted_at)
  "This looks like a check that was already deposited, on {time}, with the reference {earlier.id}. "
    + "Please contact us if this was a mistake."
}

fn news_of_return(item: Item) -> News {
  returned = item.returned else panic("a return is saved with its notice")
  var details: List<Text> = [in_plain_words(returned.reason)]
  if returned.note is some(note) and not note.is_blank() { details.push("Our note: {note}") }
  details.push(next_step(returned.reason))
  News { subject: subject_of("deposit", item.latest(), "returned"), at: returned.stamp.at, details }
}

table in_plain_words(reason: ReturnReason) -> Str {
  :duplicate        => "This check had been deposited already."
  :unreadable_image => "We couldn't read the photographs of this check."
  :not_endorsed     => "The back of this check wasn't endorsed."
  :unpaid           => "The bank that this check is drawn on didn't pay it."
  :other            => "We couldn't take this check, for the reason in our note."
}

table next_step(reason: ReturnReason) -> Str {
  :unreadable_image               => "Please take clearer photographs, and send the check as a new deposit."
  :not_endorsed                   => "Please sign the back, and send the check as a new deposit."
  :duplicate or :unpaid or :other => "Please contact us about this check."
}

fn subject_of(noun: Str, attempt: Attempt, outcome: Str) -> Text {
  "Your {noun} of ${attempt.upload.keyed.text().with_commas()} was {outcome}"
}

const time_format: Str = "%a %b %-d, %Y at %H:%M %Z"
