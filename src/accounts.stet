// Enrolling members, and signing in. Nobody joins by themselves: staff enroll a member, who then
// chooses a password with a code that's mailed to them.
import error
import json { Json }
import smtp
import server/account
import server/http { Anyone, Created, NoLimit, Reply, Request, Response, SignedIn, Staff }
import server/members
import server/password_reset
import server/verbs { Verbs }
import ./money { Amount }
import ./state { Account, database }

pub fn add_routes(edit router: http.Router<Text>) {
  router.write("POST /staff/members", enroll)
  router.read("GET /me", show_me)
  router.write("POST /forgot", request_code)
  router.write("POST /logout", log_out)

  // These hash a password, so they get a longer time limit.
  router.with(members.slow, group => {
    group.write("POST /password", choose_password)
    group.write("POST /login", log_in)
  })
}

// Mails the codes for invitations and forgotten passwords, until the server stops.
pub fn send_codes(sender: smtp.Address) {
  password_reset.mail_codes(
    sender.as_str(),
    database,
    code => "To choose your password for mobile deposit, enter this code in the app:\n\n{code}",
    subject: "Choose your password for mobile deposit",
  )
}

type Email = Text where smtp.Address.parse_international(it) is not none, "must be an email address"

data Enrollment is Json { email: Email, daily_limit: Amount }
data MemberView is Json { id: Text, email: Text, daily_limit: Amount }

fn enroll(staff: Staff<Text>, request: Request, enrollment: Enrollment) -> Response {
  Enrollment { email, daily_limit } = enrollment
  database.write(request, staff, (state, tx) => {
    member = password_reset.invite(edit tx, email, members.as_staff(staff), database)
    state.set_daily_limit(member.id, daily_limit)
    Created(MemberView { id: member.id, email: member.name, daily_limit }).respond()
  })
}

fn show_me(caller: SignedIn<Text>) -> MemberView {
  Account { daily_limit } = error.found(database.state().own_account(caller))
  member = error.found(database.members().get(caller.id))
  MemberView { id: member.id, email: member.name, daily_limit }
}

// The library limits the rate of these three public routes itself.
fn request_code(_: Anyone<NoLimit>, request: Request) -> Response {
  password_reset.request_code(request, account.text_in(request, "name"), database)
  http.empty(202)
}

fn choose_password(_: Anyone<NoLimit>, request: Request) -> Response {
  (code, password) = (account.text_in(request, "code"), account.password_in(request))
  password_reset.finish(request, code, password, database, (_, _) => http.empty(204))
}

fn log_in(_: Anyone<NoLimit>, request: Request) -> Response {
  members.log_in_by_name(request, database)
}

fn log_out(caller: SignedIn<Text>, request: Request) -> Response {
  members.log_out(request, caller, database)
}
