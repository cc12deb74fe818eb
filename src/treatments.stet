// The routes by which growers record what they have sprayed.
import error
import json { Json }
import server/http { Created, Reply, Request, Response, SignedIn }
import server/private_rows { Private }
import server/saved_state { Tx }
import server/verbs { Verbs }
import ./access
import ./assessment { Assessment }
import ./calendar
import ./crop { Day, Spray }
import ./guide
import ./meaning
import ./orchards
import ./paging { Page, Wanted }
import ./records { Reason, Treatment, Voiding }
import ./rulebook { Code }
import ./state { database, State }

pub fn add_routes(edit router: http.Router<Text>) {
  router.read("GET /orchards/:id/treatments", list)
  router.write("POST /orchards/:id/treatments", record)
  router.write("POST /orchards/:id/treatments/:treatment_id/void", void)
}

data TreatmentView is Json {
  id: Text,
  product: Code,
  applied_on: Day,
  status: Text,
  recorded_at: Moment,
  voided: Voiding?,
}

fn view(assessment: Assessment, id: Str, treatment: Treatment) -> TreatmentView {
  spec rules = assessment.rules
  spec crop = assessment.crop
  spec spray = Spray { product: treatment.product, on: treatment.applied_on }
  claim result.id == id and result.product == treatment.product
  claim result.applied_on == treatment.applied_on and result.recorded_at == treatment.recorded_at
  claim result.voided == treatment.voided
  claim if treatment.voided is none {
    result.status == guide.true_verdict(rules, crop, spray).name
  } else {
    result.status == "voided"
  }

  // A treatment with no rule on record is never shown as permitted.
  claim if result.status == "permitted" { meaning.has_rules(rules, crop, result.product) }

  Treatment { product, applied_on, recorded_at, voided } = treatment
  status = if voided is none { guide.verdict(assessment, treatment.spray()).name } else { "voided" }
  TreatmentView { id, product, applied_on, status, recorded_at, voided }
}

fn list(caller: SignedIn<Text>, request: Request, id: Str, wanted: Wanted) -> Page<TreatmentView> {
  database.read(request, state => {
    viewer = access.viewer_for(caller)
    (rules, crop) = (state.current_rules(), access.crop_of(state, viewer, id))
    assessment = Assessment(rules, crop)
    rows = state.treatments.all().under(id).reversed()
    page = rows.page(wanted.from, wanted.limit, ((_, treatment_id), stored) => {
      view(assessment, treatment_id, try viewer.open(stored))
    })

    paging.of(page)
  })
}

data NewTreatment is Json { product: Code, applied_on: Day }

// A treatment that breaks a limit or has no rule is recorded too, since it's on the fruit anyway.
fn record(caller: SignedIn<Text>, request: Request, id: Str, new: NewTreatment) -> Response {
  today = calendar.today()
  database.write(request, caller, (state, tx) => {
    orchards.check_open(access.own_orchard(state, tx, id), new.applied_on)
    error.check(new.applied_on <= today, "that day hasn't come yet", code: "future_date")
    treatment_id = tx.new_id()
    treatment = Treatment { product: new.product, applied_on: new.applied_on, recorded_at: tx.now }
    state.treatments.insert((id, treatment_id), Private(tx.user_id, treatment))
    Created(view_saved(state, tx, id, treatment_id, treatment)).respond()
  })
}

data Mistake is Json { reason: Reason }

fn void(
  caller: SignedIn<Text>,
  request: Request,
  id: Str,
  treatment_id: Str,
  mistake: Mistake,
) -> Response {
  database.write(request, caller, (state, tx) => {
    _ = access.own_orchard(state, tx, id)
    stored = error.found(state.treatments.get((id, treatment_id)))
    var treatment = error.found(access.writer_for(tx).open(stored))
    if treatment.voided is not none { fail error.conflict(code: "already_voided") }
    treatment.voided = Voiding { at: tx.now, reason: mistake.reason }
    state.treatments.put((id, treatment_id), Private(tx.user_id, treatment))
    http.json_of(200, view_saved(state, tx, id, treatment_id, treatment))
  })
}

fn view_saved(
  state: State,
  tx: Tx,
  orchard_id: Str,
  id: Str,
  treatment: Treatment,
) -> TreatmentView {
  (rules, crop) = (state.current_rules(), access.crop_of(state, access.writer_for(tx), orchard_id))
  view(Assessment(rules, crop), id, treatment)
}
