// Accepting an invitation, logging in and out, and changing a password.
import json { Json }
import server/account
import server/http { Anyone, NoLimit, Request, Response, SignedIn }
import server/members
import server/password_reset
import server/saved_state { Draft }
import server/verbs { Verbs }
import ./access
import ./state { database }

pub fn add_routes(edit router: http.Router<Text>) {
  router.write("POST /logout", log_out)

  // These hash a password, so they get a longer time limit.
  router.with(members.slow, group => {
    group.write("POST /accept", accept)
    group.write("POST /login", log_in)
    group.write("POST /password", change_password)
  })
}

data Acceptance is Json { code: Text, password: account.Password }

// server/password_reset limits attempts itself.
fn accept(_: Anyone<NoLimit>, request: Request, body: Acceptance) -> Response {
  password_reset.finish(
    request,
    body.code,
    body.password,
    database,
    (Draft { state, tx }, member) => {
      access.use_invitation(edit state, tx, member.id)
      http.empty(204)
    },
  )
}

// server/members limits guessing itself.
fn log_in(_: Anyone<NoLimit>, request: Request) -> Response {
  members.log_in_by_name(request, database)
}

fn log_out(caller: SignedIn<Text>, request: Request) -> Response {
  members.log_out(request, caller, database)
}

data Passwords is Json { old_password: account.Password, new_password: account.Password }

// This ends the caller's sessions, and replies with a new one.
fn change_password(caller: SignedIn<Text>, request: Request, body: Passwords) -> Response {
  Passwords { old_password, new_password } = body
  members.new_password(
    request,
    caller,
    old_password,
    new_password,
    database,
    (_, member) => member.to_response(),
  )
}
