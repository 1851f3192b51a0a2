// Signing up, logging in and leaving.
import error
import json { Json }
import server/account
import server/http { Anyone, MaybeStaff, NoLimit, Request, Response, SignedIn }
import server/members
import server/saved_state { Draft }
import server/verbs { Verbs }
import /src/state { database, leaves_no_mentor, State }

pub fn add_routes(edit router: http.Router<Text>) {
  router.read("GET /me", show_profile)
  router.write("POST /logout", log_out)

  // These hash a password, so they get a longer time limit.
  router.with(members.slow, group => {
    group.write("POST /join", join)
    group.write("POST /login", log_in)
    group.write("DELETE /me", leave)
  })

  members.on_removed(edit router, database, State.remove_member)
}

type Role = trainee | mentor
data Profile is Json { id: Text, name: Text, role: Role }

fn show_profile(caller: MaybeStaff<Text>) -> Profile {
  member = error.found(database.members().get(caller.caller.id))
  role: Role = if caller.staff is none { :trainee } else { :mentor }
  Profile { id: member.id, name: member.name, role }
}

// Everyone who joins is a trainee. server/members limits the rate of this route and the next.
fn join(_: Anyone<NoLimit>, request: Request) -> Response {
  login = members.login_in(request, "name")
  members.sign_up_and_log_in(request, login, database, (Draft { state, tx }, member) => {
    state.enroll(tx, member.name)
    http.json_of(201, Profile { id: member.id, name: member.name, role: :trainee })
  })
}

fn log_in(_: Anyone<NoLimit>, request: Request) -> Response {
  members.log_in_by_name(request, database)
}

fn log_out(caller: SignedIn<Text>, request: Request) -> Response {
  members.log_out(request, caller, database)
}

// Ten minutes after logging in, a member has to send their password to do this.
fn leave(caller: SignedIn<Text>, request: Request) -> Response {
  password = account.password_if_sent(request)
  members.confirm_caller(request, caller, password, database, grace: 600s)
  database.write(request, caller, (_, tx) => {
    tx.allow_when_full()
    members.remove_account(edit tx, caller.id, members.as_self(), database)

    // Asking in the same change means that two mentors can't each count on the other to stay.
    if leaves_no_mentor(tx) {
      fail error.conflict("Add another mentor before you leave.", code: "last_mentor")
    }

    http.empty(204)
  })
}
