// Signing up, logging in and leaving.
import error
import json { Json }
import server/account
import server/http { Anyone, NoLimit, Request, Response, SignedIn }
import server/members
import server/saved_state { Draft }
import server/verbs { Verbs }
import /src/roles { is_mentor }
import /src/state { database, leaves_no_mentor, State }

pub fn add_routes(edit router: http.Router<Text>) {
  router.read("GET /me", show_profile)
  router.write("POST /logout", log_out)

  // These hash a password, so they get a longer time limit.
  router.with(members.slow, group => {
    group.write("POST /join", join)
    group.write("POST /login", log_in)
    group.write("DELETE /me", leave)
  })

  members.on_removed(edit router, database, State.remove_member)
}

type Role = trainee | mentor
data Profile is Json { id: Text, name: Text, role: Role }

fn Profile.new(member: members.Member) -> Profile {
  role: Role = if is_mentor(member.role) { :mentor } else { :trainee }
  Profile { id: member.id, name: member.name, role }
}

fn show_profile(caller: SignedIn<Text>) -> Profile {
  Profile(error.found(database.members().get(caller.id)))
}

// Everyone who joins is a trainee. server/members limits the rate of this route and the next.
fn join(_: Anyone<NoLimit>, request: Request) -> Response {
  login = members.login_in(request, "name")
  members.sign_up_and_log_in(request, login, database, (Draft { state, tx }, member) => {
    state.enroll(tx, member.name)
    http.json_of(201, Profile(member.to_member()))
  })
}

fn log_in(_: Anyone<NoLimit>, request: Request) -> Response {
  login = members.login_in(request, "name")
  members.log_in(request, login, database, (_, member) => http.json_of(200, Profile(member)))
}

fn log_out(caller: SignedIn<Text>, request: Request) -> Response {
  members.log_out(request, caller, database)
}

// Ten minutes after logging in, a member has to send their password to do this.
fn leave(caller: SignedIn<Text>, request: Request) -> Response {
  password = account.password_if_sent(request)
  members.confirm_caller(request, caller, password, database, grace: 600s)
  database.write(request, caller, (_, tx) => {
    tx.allow_when_full()
    members.remove_account(edit tx, caller.id, members.as_self(), database)

    // Asking in the same change means that two mentors can't each count on the other to stay.
    if leaves_no_mentor(tx) {
      fail error.conflict("Add another mentor before you leave.", code: "last_mentor")
    }

    http.empty(204)
  })
}
