// The routes that release the draft as an edition, and show past editions.
import error
import json { Json }
import server/http { Created, Reply, Request, Response, SignedIn }
import server/verbs { Verbs }
import ./access { Manager }
import ./notices
import ./paging { Page, Wanted }
import ./preview
import ./rulebook { Rulebook }
import ./state { database, Edition, Remark }

pub fn add_routes(edit router: http.Router<Text>) {
  router.read("GET /editions", list)
  router.read("GET /editions/:number", show)
  router.write("POST /editions", release)
}

data Heading is Json { number: Int, note: Text, released_at: Moment, released_by: Text }

fn heading(number: Int, edition: Edition) -> Heading {
  Edition { note, released_at, released_by, .. } = edition
  Heading { number, note, released_at, released_by }
}

fn list(_: SignedIn<Text>, request: Request, wanted: Wanted) -> Page<Heading> {
  database.read(request, state => {
    paging.of(
      state.editions.all().reversed().page<Heading>(
        wanted.from,
        wanted.limit,
        (number, edition) => heading(number, edition),
      )
    )
  })
}

data WholeEdition is Json { edition: Heading, rules: Rulebook }

fn show(_: SignedIn<Text>, request: Request, number: Int) -> WholeEdition {
  database.read(request, state => {
    edition = error.found(state.editions.get(number))
    WholeEdition { edition: heading(number, edition), rules: edition.rules.value }
  })
}

data Release is Json { fingerprint: Text, note: Remark = "" }

fn release(manager: Manager, request: Request, body: Release) -> Response {
  // A preview reads every orchard, so it's built before the change, where it holds up no writer.
  // The change builds it again only if something was saved in between.
  (revision, fingerprint) = database.read(request, state => {
    viewer = access.viewer_for(http.caller_of_staff(manager))
    (state.revision, preview.build(state, viewer).fingerprint)
  })

  database.write(request, manager, (state, tx) => {
    rules = state.draft()
    if rules == state.current_rules().value {
      fail error.conflict("the draft is the same as the current edition", code: "no_changes")
    }

    latest = if state.revision == revision {
      fingerprint
    } else {
      preview.build(state, access.writer_for(tx)).fingerprint
    }

    if body.fingerprint != latest {
      fail error.conflict("the preview has changed, so look at it again", code: "stale_preview")
    }

    number = state.current_edition() + 1
    edition = Edition {
      rules: Frozen.of(rules),
      note: body.note,
      released_at: tx.now,
      released_by: tx.user_id,
    }

    state.editions.insert(number, edition)
    notices.schedule(edit state, tx, number)
    Created(heading(number, edition)).respond()
  })
}
