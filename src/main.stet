// Remote deposit intake: members upload photographs of checks, which are queued for posting or
// rejected. NOTES.md lists what must always hold, and the rules in rules/ enforce it.

import cores
import settings
import smtp
import system
import server/attachments
import server/auth
import server/config
import server/http
import server/mail
import server/members
import server/saved_state
import ./accounts
import ./days
import ./deposits
import ./earlier_postings
import ./former_staff
import ./new_staff
import ./notices
import ./policy
import ./posting
import ./privacy
import ./returns
import ./state { State, database, staff_role }

const store_options: saved_state.Options = saved_state.Options {
  members: members.Options { names: :confirmed_emails },
  files: attachments.Options {
    max_bytes_per_owner: system.no_limit,
    max_files_per_owner: system.no_limit,
  },
}

// Images are never deleted, so any quota would be for life. However much has been stored, the store
// has to allow more, or it could refuse a correction that `State.correct` has taken.
claim before saved_state.Database<State>.open(_, options) {
  every stored: Size {
    stored <= options.files.max_files_per_owner
      and stored <= options.files.max_bytes_per_owner
      and stored <= options.files.max_bytes_total
  }
}

// No request is answered until former staff have been shut out.
claim before http.serve { former_staff.shut_out returned _ }

// Nor until the new teller is there. Failing to add them mustn't leave a former one in.
claim before http.serve { new_staff.add returned _ }
claim before new_staff.add { former_staff.shut_out returned _ }

// Nor until every item that counts as posted says so, or its check could be posted again.
claim before http.serve { earlier_postings.mark_all returned _ }

fn add_routes(edit router: http.Router<Text>, relay: mail.Relay, sender: smtp.Address) {
  from relay

  accounts.add_routes(edit router)
  deposits.add_routes(edit router)
  posting.add_routes(edit router)
  returns.add_routes(edit router)
  days.add_routes(edit router)
  router.health("/healthz", () => true)
  router.background(() => accounts.send_codes(relay, sender))
  router.background(() => notices.send_all(relay, sender))
}

fn sign_in(request: http.SignInRequest) -> auth.SignIn<Text> {
  members.identify_caller(request, database.members())
}

fn mail_relay() -> mail.Relay {
  relay = mail.relay("SMTP")
  if settings.has("SMTP_LOGIN") { relay.with_login_from_env("SMTP_LOGIN") } else { relay }
}

fn main() {
  system.private_file_modes()  // so that this machine's other users can't read what it saves
  host = settings.host("HOST") else "127.0.0.1"
  port = settings.port("PORT") else 8080
  sender = settings.parsed("MAIL_FROM", smtp.Address.parse, "an email address")
    else fail settings.invalid("MAIL_FROM", "it isn't set")

  http_config = http.Config { max_body: 65_536, staff_role, logged_params: ["id"] }

  // Check the settings first, since opening the data may upgrade it, and that can't be undone.
  http_config.validate(host)
  _ = mail_relay()
  given_policy = settings.give(policy.from_settings())
  leavers = settings.list("FORMER_STAFF") else []

  with settings.Given = given_policy, saved_state.Store = database.open(store_options) {
    former_staff.shut_out(leavers)
    new_staff.add()
    earlier_postings.mark_all()
    cores.each(config.core_count(port), _ => {
      relay = mail_relay()
      http.serve(
        host,
        port,
        http_config,
        sign_in,
        http.coded_errors,
        router => add_routes(edit router, relay, sender),
        store: database.upkeep(),
      )
    })
  }
}
