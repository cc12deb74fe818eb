// Writes growers' change notices after a release, and shows them.
import error
import json { Json }
import server/http { Request, SignedIn }
import server/jobs
import server/private_rows { Private }
import server/saved_state { Tx }
import server/verbs { Verbs }
import ./access { Technical, Viewer }
import ./changes { Changes }
import ./crop { Day, Fruit }
import ./on_record
import ./paging { Page, Wanted }
import ./release_rules
import ./state { database, Notice, NoticeRun, State }
import ./ways { Way }

pub fn add_routes(edit router: http.Router<Text>) {
  router.read("GET /notices", inbox)
  router.read("GET /editions/:number/notices", list_for_edition)
  router.background(
    () => jobs.when_due(database, state => state.notice_runs.times(it => it.due), write_next)
  )
}

// Call this in the change that releases the edition, so that no crash can lose its notices.
pub fn schedule(edit state: State, tx: Tx, edition: Int) {
  [last_orchard] = state.orchards.all().reversed().limit(1).keys() else return
  state.notice_runs.insert(edition, NoticeRun { due: tx.now, last_orchard })
}

// This does one orchard at a time, since other writers wait for it. The largest takes about five
// seconds, or twice that if it's reopened.
pub fn write_next(edit state: State, edit tx: Tx, edition: Int) {
  claim succeeds and release_rules.settles_notices(old state, state)

  // Each step takes an orchard off the queue, or else ends the run.
  claim state.notice_runs.row(edition) is none or any id: Text {
    release_rules.is_queued(old state, edition, id)
      and not release_rules.is_queued(state, edition, id)
  }

  run = state.notice_runs.get(edition) else panic("a run that's due is there")
  next = state.orchards.all().after(run.done_through).through(run.last_orchard).limit(1).to_list()
  [(id, stored)] = next else return state.notice_runs.remove(edition)
  notice = notice_for(state, access.notice_writer(), edition, id, tx.now)
  state.notice_runs.put(edition, NoticeRun { ..run, done_through: id, due: run.due + 1ms })
  if notice is some(owed) {
    state.notices.insert((edition, id), Private(stored.owner, owed))

    // `is_owed` is opaque, so it only carries over to the stored row if that's identical.
    prove identical(on_record.notice(state, edition, id), notice)
  }

  // No other orchard leaves a queue, so no other notice is owed.
  prove every number: Int {
    every other: Text {
      if release_rules.is_queued(old state, number, other)
          and not release_rules.is_queued(state, number, other) {
        number == edition and other == id
      }
    }
  }
}

fn notice_for(state: State, writer: Viewer, edition: Int, id: Str, now: Moment) -> Notice? {
  claim if succeeds { release_rules.is_owed(result, state, edition, id) }

  as_it_stands = changes_for(:as_it_stands, state, writer, edition, id)
  as_closed = changes_for(:as_closed, state, writer, edition, id)
  if as_it_stands is none and as_closed is none { return none }
  orchard = access.find_orchard(state, writer, id)
  Notice {
    orchard_name: orchard.name,
    harvest_date: orchard.harvest_date,
    issued_at: now,
    changes: as_it_stands else changes.nothing,
    as_closed,
  }
}

fn changes_for(way: Way, state: State, writer: Viewer, edition: Int, id: Str) -> Changes? {
  claim if succeeds { release_rules.are_told(result, way, state, edition, id) }

  Fruit { crop, stock } = try ways.fruit_to_judge(state, writer, id, way)
  changes.between(state.rules_of(edition - 1), state.rules_of(edition), crop, stock)
}

data NoticeView {
  edition: Int,
  note: Text,
  orchard: Text,
  orchard_name: Text,
  harvest_date: Day,
  issued_at: Moment,
  changes: Changes,
  as_closed: Changes?,
}

NoticeView is Json { writes_null = true }

fn view(state: State, viewer: Viewer, key: (Int, Text), stored: Private<Notice>) -> NoticeView? {
  (edition, orchard) = key
  Notice { orchard_name, harvest_date, issued_at, changes, as_closed } = try viewer.open(stored)
  note = (state.editions.get(edition) else panic("editions are never removed")).note
  NoticeView { edition, note, orchard, orchard_name, harvest_date, issued_at, changes, as_closed }
}

fn inbox(caller: SignedIn<Text>, request: Request, wanted: Wanted) -> Page<NoticeView> {
  database.read(request, state => {
    viewer = access.viewer_for(caller)
    rows = state.notices.all_with_key(it => it.grower, caller.id).reversed()
    paging.of(rows.page(wanted.from, wanted.limit, (key, row) => view(state, viewer, key, row)))
  })
}

fn list_for_edition(
  staff: Technical,
  request: Request,
  number: Int,
  wanted: Wanted,
) -> Page<NoticeView> {
  database.read(request, state => {
    if not state.editions.has(number) { fail error.not_found() }
    viewer = access.viewer_for(staff.caller)
    rows = state.notices.all().under(number)
    paging.of(rows.page(wanted.from, wanted.limit, (key, row) => view(state, viewer, key, row)))
  })
}
