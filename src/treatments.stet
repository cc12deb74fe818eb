// The routes by which growers record what they have sprayed.
import error
import json { Json }
import server/http { Created, Reply, Request, Response, SignedIn }
import server/private_rows { Private }
import server/saved_state { Tx }
import server/verbs { Verbs }
import ./access { Viewer }
import ./assessment { Assessment }
import ./calendar
import ./crop { Crop, Day, Spray }
import ./facts
import ./guide
import ./meaning
import ./on_record
import ./orchards
import ./paging { Page, Wanted }
import ./records { Explanation, Treatment, Voiding }
import ./rulebook { Code, Rulebook }
import ./state { database, State }

pub fn add_routes(edit router: http.Router<Text>) {
  router.read("GET /orchards/:id/treatments", list)
  router.write("POST /orchards/:id/treatments", record)
  router.write("POST /orchards/:id/treatments/:treatment_id/void", void)
}

data TreatmentView is Json {
  id: Text,
  product: Code,
  applied_on: Day,
  status: Text,
  recorded_at: Moment,
  voided: Voiding?,
}

spec fn shows(shown: TreatmentView, treatment: Treatment, rules: Rulebook, crop: Crop) -> Bool {
  opaque
  verdict =
    guide.true_verdict(rules, crop, Spray { product: treatment.product, on: treatment.applied_on })
  shown.product == treatment.product
    and shown.applied_on == treatment.applied_on
    and shown.recorded_at == treatment.recorded_at
    and shown.voided == treatment.voided
    and if treatment.voided is none {
      shown.status == verdict.name
    } else {
      shown.status == "voided"
    }
}

// `shown` is one of the orchard's stored treatments, judged along with all of the others.
spec fn is_on_record(shown: TreatmentView, state: State, rules: Rulebook, orchard_id: Str) -> Bool {
  treatment = on_record.treatment(state, orchard_id, shown.id) else return false
  any crop: Crop {
    on_record.is_crop(crop, state, orchard_id, :as_it_stands)
      and shows(shown, treatment, rules, crop)
  }
}

fn view(assessment: Assessment, id: Str, treatment: Treatment) -> TreatmentView {
  claim result.id == id and shows(result, treatment, assessment.rules, assessment.crop)

  // A treatment with no rule on record is never shown as permitted.
  claim if result.status == "permitted" {
    meaning.has_rules(assessment.rules, assessment.crop, result.product)
  }

  Treatment { product, applied_on, recorded_at, voided } = treatment
  status = if voided is none { guide.verdict(assessment, treatment.spray()).name } else { "voided" }
  TreatmentView { id, product, applied_on, status, recorded_at, voided }
}

fn list(caller: SignedIn<Text>, request: Request, id: Str, wanted: Wanted) -> Page<TreatmentView> {
  database.read(request, state => page_of(state, access.viewer_for(caller), id, wanted))
}

fn page_of(state: State, viewer: Viewer, id: Str, wanted: Wanted) -> Page<TreatmentView> {
  claim succeeds == viewer.may_see(state, id)
  claim if succeeds {
    every item in result.items { is_on_record(item, state, state.current_rules(), id) }
  }

  (rules, crop) = (state.current_rules(), facts.crop_of(state, viewer, id, :as_it_stands))
  assessment = Assessment(rules, crop)
  rows = state.treatments.all().under(id).reversed()
  page = rows.page(
    wanted.from,
    wanted.limit,
    (key, stored) => view_stored(assessment, viewer, key.1, stored),
  )
  prove every item in page.items {
    any key: (Text, Text) {
      state.treatments.row(key) is some(stored)
        and identical(view_stored(assessment, viewer, key.1, stored), some(item))
    }
  }

  prove every item in page.items {
    on_record.treatment(state, id, item.id) is some(treatment)
      and shows(item, treatment, rules, crop)
  }

  paging.of(page)
}

fn view_stored(
  assessment: Assessment,
  viewer: Viewer,
  id: Str,
  stored: Private<Treatment>,
) -> TreatmentView? {
  view(assessment, id, try viewer.open(stored))
}

data NewTreatment is Json { product: Code, applied_on: Day }

// A treatment that breaks a limit or has no rule is recorded too, since it's on the fruit anyway.
fn record(caller: SignedIn<Text>, request: Request, id: Str, new: NewTreatment) -> Response {
  today = calendar.today()
  database.write(request, caller, (state, tx) => {
    orchards.check_record_date(access.own_orchard(state, tx, id), new.applied_on, today)
    treatment_id = tx.new_id()
    treatment = Treatment { product: new.product, applied_on: new.applied_on, recorded_at: tx.now }
    state.treatments.insert((id, treatment_id), Private(tx.user_id, treatment))
    Created(view_saved(state, tx, id, treatment_id, treatment)).respond()
  })
}

fn void(
  caller: SignedIn<Text>,
  request: Request,
  id: Str,
  treatment_id: Str,
  why: Explanation,
) -> Response {
  database.write(request, caller, (state, tx) => {
    _ = access.own_orchard(state, tx, id)
    stored = error.found(state.treatments.get((id, treatment_id)))
    var treatment = error.found(access.writer_for(tx).open(stored))
    if treatment.voided is not none { fail error.conflict(code: "already_voided") }
    treatment.voided = Voiding { at: tx.now, reason: why.reason }
    state.treatments.put((id, treatment_id), Private(tx.user_id, treatment))
    http.json_of(200, view_saved(state, tx, id, treatment_id, treatment))
  })
}

fn view_saved(
  state: State,
  tx: Tx,
  orchard_id: Str,
  id: Str,
  treatment: Treatment,
) -> TreatmentView {
  proved require on_record.treatment(state, orchard_id, id) == treatment
  claim if succeeds {
    is_on_record(result, state, state.current_rules(), orchard_id)
  }

  (rules, crop) =
    (state.current_rules(), facts.crop_of(state, access.writer_for(tx), orchard_id, :as_it_stands))
  view(Assessment(rules, crop), id, treatment)
}
