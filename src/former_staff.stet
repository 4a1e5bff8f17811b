// Shuts out staff who have left. It's saved with their accounts, and package.stet lets no code undo
// it, so it outlasts the setting.
import settings
import server/members
import server/rules
import ./state { database, staff_role }

// Ends their sessions and their mailed codes, and refuses their logins from now on. If an address
// isn't a staff account's, this fails and shuts nobody out.
pub fn shut_out(addresses: [Text]) {
  if addresses.is_empty() { return }

  database.change(rules.no_caller(), (_, tx) => {
    tx.allow_when_full()
    for address in addresses {
      member = tx.members.by_name(address) else fail never_staff(address)
      if member.role < staff_role { fail never_staff(address) }

      // Staff can't disable their peers, so this is done on the word of whoever starts the server.
      members.disable(edit tx, member.id, members.allowed_by_app(), database)
    }
  })
}

fn never_staff(address: Str) -> settings.Invalid {
  settings.invalid("FORMER_STAFF", "{address} never was a staff account")
}
