// Every mail leaves through here, so that each gets the time that a slow relay needs.
import error
import smtp
import server/jobs
import server/mail
import server/members { Member }

pub data Letter { subject: Text, text: Text }

const slowest_reply = 15s

// A relay that pipelines is sent MAIL, RCPT and DATA at once, and their replies share one
// `command_timeout`. So this can't use `mail.Transport`, which allows them 20 seconds.
const patience: mail.Options = mail.Options {
  connect_timeout: slowest_reply + 5s,
  command_timeout: slowest_reply * 4,
}

// Makes one try, which needs up to `mail.try_timeout`. `key` is as for `mail.try_send_smtp`.
pub fn try_send(
  relay: mail.Relay,
  sender: smtp.Address,
  member: Member,
  key: Str,
  letter: Letter,
) -> error.Verdict<Text> {
  claim if succeeds and result is :done(_) { mail.try_send_smtp returned :done(_) }

  address = smtp.Address.parse_international(member.name)
    else fail jobs.give_up(error.other("the account's address can't be mailed"))
  message = smtp.Mail {
    sender: smtp.Mailbox { name: "", address: sender },
    to: [smtp.Mailbox { name: "", address }],
    subject: letter.subject,
    text: letter.text,
  }

  mail.try_send_smtp(relay, key, message, patience)
}
