// Signing up, logging in and leaving.
import error
import json { Json }
import settings
import sha256
import server/account
import server/http { Anyone, NoLimit, Request, Response, SignedIn }
import server/members
import server/verbs { Verbs }
import ./state { database, State }

pub fn add_routes(edit router: http.Router<Text>) {
  router.write("POST /logout", log_out)

  // These hash a password, so they get a longer time limit.
  router.with(members.slow, group => {
    group.write("POST /join", join)
    group.write("POST /login", log_in)
    group.write("DELETE /me", leave)
  })

  members.on_removed(edit router, database, State.remove_member)
}

// What someone has to know in order to join. It's kept as a hash, so that comparing it doesn't give
// away its length. There's none if anyone may join.
pub type JoinCode { hash: [u8; 32]? = none }

pub fn JoinCode.from_settings() -> JoinCode {
  // `settings.secret` would take an empty value for none, and so let anyone join.
  code = Env.get("JOIN_CODE") else return JoinCode {}
  if code.is_empty() { fail settings.invalid("JOIN_CODE", "can't be empty") }
  JoinCode { hash: sha256.sha256(code) }
}

fn JoinCode.admits(self, request: Request) -> Bool {
  hash = @hash else return true

  // A body whose "code" is missing or can't be read doesn't have the right one.
  sent = account.text_in(request, "code") catch _ { return false }
  sha256.constant_time_eq(sha256.sha256(sent), hash)
}

// server/members limits the rate of sign-ups and logins itself.
fn join(_: Anyone<NoLimit>, request: Request) -> Response {
  // This comes first, or a stranger could tell which names are taken.
  if not settings.Given<JoinCode>.get().admits(request) {
    fail error.forbidden("You need this server's code to join.", code: "wrong_code")
  }

  members.sign_up_by_name(request, database)
}

fn log_in(_: Anyone<NoLimit>, request: Request) -> Response {
  members.log_in_by_name(request, database)
}

fn log_out(caller: SignedIn<Text>, request: Request) -> Response {
  members.log_out(request, caller, database)
}

// Ten minutes after logging in, a member has to send their password to do this.
fn leave(caller: SignedIn<Text>, request: Request) -> Response {
  password = account.password_if_sent(request)
  members.delete_account(request, caller, password, database, password_grace: 600s)
}

// Someone as their team sees them. They have no name once they've closed their account.
pub data Person is Json { id: Text, name: Text? }

pub fn person(everyone: members.Members, id: Str) -> Person {
  Person { id, name: everyone.get(id)?.name }
}
