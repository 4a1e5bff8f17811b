// Enrolling members, and signing in. Nobody joins by themselves: staff enroll a member, who then
// chooses a password with a code that's mailed to them.
import error
import json { Json }
import smtp
import time { Date }
import server/account
import server/http { Anyone, Created, NoLimit, Reply, Request, Response, SignedIn, Staff }
import server/jobs
import server/mail
import server/members { Member }
import server/password_reset
import server/verbs { Verbs }
import ./mailer { Letter }
import ./money { Amount }
import ./policy
import ./state { State, Usage, database }

pub fn add_routes(edit router: http.Router<Text>) {
  router.write("POST /staff/members", enroll)
  router.read("GET /staff/members", find_member)
  router.write("PUT /staff/members/:id/limit", change_limit)
  router.read("GET /me", show_me)
  router.write("POST /forgot", request_code)
  router.write("POST /logout", log_out)

  // These hash a password, so they get a longer time limit.
  router.with(members.slow, group => {
    group.write("POST /password", choose_password)
    group.write("POST /login", log_in)
  })
}

// Mails the codes for invitations and forgotten passwords, until the server stops.
pub fn send_codes(relay: mail.Relay, sender: smtp.Address) {
  password_reset.send_codes(database, goes_to_name: true, send: (member, code) => {
    letter = Letter {
      subject: "Choose your password for mobile deposit",
      text: "To choose your password for mobile deposit, enter this code in the app:\n\n{code}",
    }

    // Each try has a new code, so there's no key by which a mailbox would hide it as a copy.
    jobs.require_sent(mailer.try_send(relay, sender, member, "", letter))
  })
}

type Email = Text where smtp.Address.parse_international(it) is not none, "must be an email address"

data MemberView {
  id: Text,
  email: Text,
  daily_limit: Amount,
  business_day: Date,
  accepted_today: Amount,
}

MemberView is Json

fn MemberView.new(member: Member, usage: Usage) -> MemberView {
  Usage { daily_limit, business_day, used } = usage
  MemberView { id: member.id, email: member.name, daily_limit, business_day, accepted_today: used }
}

// Staff aren't enrolled, so they get 404.
fn show_me(caller: SignedIn<Text>) -> MemberView {
  usage = error.found(database.state().own_usage(caller, policy.business_day(Clock.now())))
  MemberView(error.found(database.members().get(caller.id)), usage)
}

data Wanted is http.Query { email: Text }

fn find_member(staff: Staff<Text>, wanted: Wanted) -> MemberView {
  member = error.found(database.members().by_name(wanted.email))
  view_for_staff(database.state(), staff, member, Clock.now())
}

data Enrollment is Json { email: Email, daily_limit: Amount }

fn enroll(staff: Staff<Text>, request: Request, enrollment: Enrollment) -> Response {
  database.write(request, staff, (state, tx) => {
    member = password_reset.invite(edit tx, enrollment.email, members.as_staff(staff), database)
    state.set_daily_limit(member.id, enrollment.daily_limit)
    Created(view_for_staff(state, staff, member, tx.now)).respond()
  })
}

data NewLimit is Json { daily_limit: Amount }

fn change_limit(staff: Staff<Text>, request: Request, id: Str, new: NewLimit) -> Response {
  database.write(request, staff, (state, tx) => {
    member = error.found(tx.members.get(id))
    if not state.is_enrolled(id) { fail error.not_found() }
    state.set_daily_limit(id, new.daily_limit)
    http.json_of(200, view_for_staff(state, staff, member, tx.now))
  })
}

fn view_for_staff(state: State, staff: Staff<Text>, member: Member, now: Moment) -> MemberView {
  MemberView(member, error.found(state.usage_for_staff(staff, member.id, policy.business_day(now))))
}

// The library limits the rate of these three public routes itself.
fn request_code(_: Anyone<NoLimit>, request: Request) -> Response {
  password_reset.request_code(request, account.text_in(request, "name"), database)
  http.empty(202)
}

fn choose_password(_: Anyone<NoLimit>, request: Request) -> Response {
  (code, password) = (account.text_in(request, "code"), account.password_in(request))
  password_reset.finish(request, code, password, database, (_, _) => http.empty(204))
}

fn log_in(_: Anyone<NoLimit>, request: Request) -> Response {
  members.log_in_by_name(request, database)
}

fn log_out(caller: SignedIn<Text>, request: Request) -> Response {
  members.log_out(request, caller, database)
}
