// Giving a mentor a new password as the server starts, which MENTOR_RESET asks for.
import error
import settings
import unicode
import server/members
import server/rules
import ./roles { is_mentor, mentor_role }
import ./state { database }

pub type Reset { name: Text, password: Text }

// Returns none for an ordinary start.
pub fn from_settings() -> Reset? {
  if settings.bool("MENTOR_RESET") != true { return none }
  name = settings.text("MENTOR_NAME") else fail settings.invalid("MENTOR_NAME", "a reset needs it")
  secret = settings.secret("MENTOR_PASSWORD") else fail bad_password("a reset needs it")
  password = secret.expose().exact_bytes().into_text() else fail bad_password("it isn't UTF-8")

  // /join refuses this. `hash_password` makes its other checks, but isn't told the name.
  if unicode.name_key(password) == unicode.name_key(name) {
    fail bad_password("it can't be the mentor's name")
  }

  Reset { name: "{name}", password }
}

fn bad_password(reason: LogLine) -> settings.Invalid { settings.invalid("MENTOR_PASSWORD", reason) }

// Saves the password, and ends all of that mentor's sessions in the same change.
pub fn Reset.apply(self) {
  // Only the named member's password is set, and only if they're a mentor. That's spelled out here,
  // so that a slip in `is_mentor` can't change the claim too.
  claim before members.set_password(_, id, _, _, _) {
    any members.Members.by_name(_, name) returned found {
      name == @name and found is some(member) and member.id == id and member.role >= mentor_role
    }
  }

  hash = members.hash_password(@password, database) catch error.Error { status: 400, reason, .. } {
    fail bad_password(reason)
  }

  database.change(rules.no_caller(), (_, tx) => {
    member = tx.members.by_name(@name) else fail not_a_mentor()
    if not is_mentor(member.role) { fail not_a_mentor() }
    tx.allow_when_full()
    members.set_password(edit tx, member.id, hash, members.allowed_by_app(), database)
  })

  Log.line("the mentor's password was reset. Unset MENTOR_RESET, or each start will do it again")
}

fn not_a_mentor() -> settings.Invalid {
  settings.invalid("MENTOR_NAME", "no mentor has that name, so nothing was reset")
}
