stet 55 sha384:26ddffcae810c9e652173bd82c143449b901fbec22662ef3d37be99e9c436ea6b13803723d2f2c6d0cbd96cded67af8a

// All that this program may access. If its code needs more, stet check says what to add.
limits src/main.stet
  may listen on ($HOST or 127.0.0.1):($PORT or 8080)
  may read $BACKUP_SENT
  // `including` lets an operator link a subfolder to another disk, which they name in MORE_DATA.
  may edit ($DATA or data) including $MORE_DATA
  may connect to $SMTP

  // No change is left out of the proofs of `State.rules`.
  nobody may use saved_state.Tx.skip_proof
  // This gives any member's item, without asking who wants it.
  only src/notices may use src/state.State.item_for
  // Staff who have been shut out stay out, and no route can set another's password or role.
  nobody may use members.enable
  only src/former_staff may use members.allowed_by_app
  only src/main may use src/former_staff.stet
  // Other ways of sending mail don't wait long enough for a slow relay.
  only src/mailer may use mail.try_send_smtp
  nobody may use mail.Transport
  // This sees each code that sets a password.
  only src/accounts may use password_reset.send_codes
