// The routes that release an edition, from the draft or with one new product, and show past ones.
import error
import json { Json }
import server/http { Created, Reply, Request, Response, SignedIn }
import server/saved_state { Tx }
import server/verbs { Verbs }
import ./access { Manager, Viewer }
import ./listing
import ./notices
import ./on_record
import ./paging { Page, Wanted }
import ./preview
import ./release_rules
import ./roles { Role }
import ./rulebook { Code, Ingredients, Name, Rulebook }
import ./state { database, Edition, Remark, State }
import ./time_limits

pub fn add_routes(edit router: http.Router<Text>) {
  router.read("GET /editions", list)
  router.read("GET /editions/:number", show)
  router.with(time_limits.for_every_orchard, group => {
    group.write("POST /editions", release)
    group.write("POST /editions/products", list_product)
  })
}

data Heading is Json { number: Int, note: Text, released_at: Moment, released_by: Text }

fn heading(number: Int, edition: Edition) -> Heading {
  Edition { note, released_at, released_by, .. } = edition
  Heading { number, note, released_at, released_by }
}

fn list(_: SignedIn<Text>, request: Request, wanted: Wanted) -> Page<Heading> {
  database.read(request, state => {
    paging.of(
      state.editions.all().reversed().page<Heading>(
        wanted.from,
        wanted.limit,
        (number, edition) => heading(number, edition),
      )
    )
  })
}

data WholeEdition is Json { edition: Heading, rules: Rulebook }

fn show(_: SignedIn<Text>, request: Request, number: Int) -> WholeEdition {
  database.read(request, state => {
    edition = error.found(state.editions.get(number))
    WholeEdition { edition: heading(number, edition), rules: edition.rules.value }
  })
}

data Release is Json { fingerprint: Text, note: Remark = "" }

// A preview reads every orchard, so it's built before the change, where it holds up no writer. The
// change builds it again only if something was saved in between.
fn release(manager: Manager, request: Request, body: Release) -> Response {
  earlier = database.read(
    request,
    state => fingerprint_now(state, access.viewer_for(http.caller_of_staff(manager))),
  )
  database.write(
    request,
    manager,
    (state, tx) => Created(publish(edit state, tx, body, earlier)).respond(),
  )
}

// The fingerprint that a preview had at one revision of the data.
type KnownFingerprint { revision: Int, fingerprint: Text }

// It's either right, or from another revision and so ignored.
spec fn KnownFingerprint.is_safe(self, state: State, true_fingerprint: Str) -> Bool {
  @revision != state.revision or @fingerprint == true_fingerprint
}

fn fingerprint_now(state: State, staff: Viewer) -> KnownFingerprint {
  // `publish` trusts that these two belong together.
  claim if preview.fingerprint(state, staff) returns shown {
    succeeds and result.revision == state.revision and result.fingerprint == shown
  }

  KnownFingerprint { revision: state.revision, fingerprint: preview.fingerprint(state, staff) }
}

fn publish(edit state: State, tx: Tx, body: Release, earlier: KnownFingerprint) -> Heading {
  // The new edition is the draft.
  claim if succeeds {
    result.number == (old state).current_edition() + 1
      and state.editions.row(result.number) is some(edition)
      and on_record.is_draft(edition.rules, old state)
  }

  // A manager's release of a new draft succeeds just when it quotes the preview as it is now.
  claim if tx.role >= Role.manager.rank
      and preview.fingerprint(old state, access.writer_for(tx)) returns shown
      and earlier.is_safe(old state, shown) {
    succeeds
      == (body.fingerprint == shown and (old state).draft() != (old state).current_rules().value)
  }

  access.check_role(tx, :manager)
  rules = state.draft()
  if rules == state.current_rules().value {
    fail error.conflict("the draft is the same as the current edition", code: "no_changes")
  }

  latest = if state.revision == earlier.revision {
    earlier
  } else {
    fingerprint_now(state, access.writer_for(tx))
  }

  if body.fingerprint != latest.fingerprint {
    fail error.conflict("the preview has changed, so look at it again", code: "stale_preview")
  }

  save(edit state, tx, rules, body.note)
}

data Listing is Json { product: Code, name: Name, ingredients: Ingredients, note: Remark = "" }

fn list_product(manager: Manager, request: Request, body: Listing) -> Response {
  product = rulebook.Product { name: body.name, ingredients: body.ingredients }
  database.write(request, manager, (state, tx) => {
    Created(publish_product(edit state, tx, body.product, product, body.note)).respond()
  })
}

// Nobody has seen a preview of this edition, so it's refused if one would have any harm to show.
fn publish_product(
  edit state: State,
  tx: Tx,
  code: Code,
  product: rulebook.Product,
  note: Remark,
) -> Heading {
  // The new edition adds just this product, which is all that changes in the draft.
  claim if succeeds {
    result.number == (old state).current_edition() + 1
      and state.draft_products.row(code) == product
      and state.editions.row(result.number) is some(edition)
      and edition.note == note
      and release_rules.is_listing(edition.rules, old state, state, code)
  }

  // A manager's listing of a new product is refused only if it would harm some fruit.
  claim if fails and tx.role >= Role.manager.rank {
    current = (old state).current_rules()
    current.products.has(code) or any id: Text {
      release_rules.does_harm_to(id, current, current.with_product(code, product), old state)
    }
  }

  access.check_role(tx, :manager)
  current = state.current_rules()
  if current.products.has(code) {
    fail error.conflict(
      "that product is listed, so correct it in the draft",
      code: "already_listed",
    )
  }

  rules = current.with_product(code, product)
  if listing.harms_fruit(state, access.writer_for(tx), current, rules, code) {
    fail error.conflict(
      "it would delay fruit or cost stored fruit a buyer, so draft it and look at the preview",
      code: "needs_preview",
    )
  }

  state.draft_products.put(code, product)
  save(edit state, tx, rules, note)
}

fn save(edit state: State, tx: Tx, take rules: Rulebook, note: Remark) -> Heading {
  number = state.current_edition() + 1
  edition = Edition { rules: Frozen.of(rules), note, released_at: tx.now, released_by: tx.user_id }
  state.approve(number)
  state.editions.insert(number, edition)
  notices.schedule(edit state, tx, number)
  heading(number, edition)
}
