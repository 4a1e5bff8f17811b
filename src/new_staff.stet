// Adds the teller whom the settings name.
import settings
import server/account
import server/members
import ./state { database, staff_role }

// Fails unless STAFF_EMAIL is unset, or is or was staff by the time that this returns.
pub fn add() {
  address = settings.text("STAFF_EMAIL") else return
  if is_or_was_staff(address) { return }

  // The library would only warn that it's starting without them, so look for the reason first.
  if database.members().by_name(address) is not none { fail bad_address("it's a member's address") }
  if not account.is_email(address) { fail bad_address("it has to be an email address") }
  _ = account.hash_env_password("STAFF_PASSWORD", account.PasswordRules {})

  members.add_admin_from_env("STAFF_EMAIL", "STAFF_PASSWORD", database, role: staff_role)
  if not is_or_was_staff(address) {
    fail bad_address("its account couldn't be saved, as logged above")
  }
}

// Staff who have been shut out keep their role.
fn is_or_was_staff(address: Str) -> Bool {
  database.members().by_name(address) is some(member) and member.role >= staff_role
}

fn bad_address(reason: LogLine) -> settings.Invalid { settings.invalid("STAFF_EMAIL", reason) }
