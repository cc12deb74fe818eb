// The routes by which managers invite people, give them roles and shut them out.
import error
import json { Json }
import server/auth
import server/http { Created, Reply, Request, Response }
import server/members { Member }
import server/password_reset
import server/saved_state { Tx }
import server/verbs { Verbs }
import ./access { Manager }
import ./paging { Page, Wanted }
import ./roles { Role }
import ./state { database, State }

pub fn add_routes(edit router: http.Router<Text>) {
  router.read("GET /people", list)
  router.write("POST /people", invite)
  router.write("PUT /people/:id", set_access)
  router.write("POST /people/:id/reset", reset)
}

data Person is Json { id: Text, name: Text, role: Role, invited: Bool, disabled: Bool }

fn person(member: Member) -> Person {
  Member { id, name, role, invited, disabled, .. } = member
  Person { id, name, role: Role.of_rank(role), invited, disabled }
}

fn list(_: Manager, wanted: Wanted) -> Page<Person> {
  page = database.members().list(wanted.from, wanted.limit)
  Page { items: page.items.map(person), next: page.next }
}

data Invitee is Json { name: Text }
data Invitation is Json { id: Text }

// A name that's still waiting for its code to be used can be invited again, and keeps its account.
// After a reset that account may have orchards, which mustn't pass to a newcomer of the same name.
fn invite(manager: Manager, request: Request, invitee: Invitee) -> Response {
  database.write(request, manager, (state, tx) => {
    (id, response) = invitation(edit state, edit tx, manager, invitee.name)
    if state.orchards.count_by(it => it.grower, id) > 0 {
      fail error.conflict(
        "a grower has that name, and a reset gives them a new code",
        code: "taken",
      )
    }

    response
  })
}

// Returns the invited account's id, and the response that hands over its code.
fn invitation(edit state: State, edit tx: Tx, manager: Manager, name: Str) -> (Text, Response) {
  code = auth.new_token()
  member = password_reset.invite_by_hand(edit tx, name, code, members.as_staff(manager), database)
  state.inviters.put(member.id, tx.user_id)
  tx.mark_response_secret()
  (member.id, Created(Invitation { id: member.id }).respond().with_token("code", code))
}

data Access is Json { role: Role, disabled: Bool }

fn set_access(manager: Manager, request: Request, id: Str, body: Access) -> Response {
  database.write(request, manager, (_, tx) => {
    permission = access.permission_over(tx, id)

    // Otherwise a manager could keep a code, and use it to get back in after being dismissed.
    if error.found(tx.members.get(id)).invited and body.role is not :grower {
      fail error.conflict("they have to accept their invitation first", code: "not_accepted")
    }

    members.set_role(edit tx, id, body.role.rank, permission, database)
    if body.disabled {
      members.disable(edit tx, id, permission, database)
    } else {
      members.enable(edit tx, id, permission, database)
    }

    http.json_of(200, person(error.found(tx.members.get(id))))
  })
}

// Invites someone again who has forgotten their password. They keep their orchards, and like any
// invitee they're a grower until they have accepted.
fn reset(manager: Manager, request: Request, id: Str) -> Response {
  database.write(request, manager, (state, tx) => {
    permission = access.permission_over(tx, id)
    member = error.found(tx.members.get(id))
    members.set_role(edit tx, id, Role.grower.rank, permission, database)
    members.set_password(edit tx, id, members.no_password(), permission, database)
    invitation(edit state, edit tx, manager, member.name).1
  })
}
