stet 55 sha384:26ddffcae810c9e652173bd82c143449b901fbec22662ef3d37be99e9c436ea6b13803723d2f2c6d0cbd96cded67af8a

// All that this program may access. If its code needs more, stet check says what to add.
limits src/main.stet
  may listen on ($HOST or 127.0.0.1):($PORT or 8080)
  may read $BACKUP_SENT
  // `including` lets an operator link a subfolder to another disk, which they name in MORE_DATA.
  may edit ($DATA or data) including $MORE_DATA
  only src/reviews may use src/town.Town.past_tastes
  nobody may use saved_state.Tx.skip_proof
  // This removes a member without running State.rules, which keeps the last mentor.
  nobody may use members.delete_account
  // These send the library's own record of a member, whose role is a number. Send a Profile.
  nobody may use members.log_in_by_name, members.sign_up_by_name, members.Member.to_response
  // A password is reset only as the server starts, and nobody's role ever changes.
  only src/main may use src/mentor_reset.stet
  only src/mentor_reset may use members.set_password, members.allowed_by_app
  nobody may use members.set_role
