# Orchard Spray Guide Editions

An HTTP service for one citrus packhouse. Technical staff draft each buyer's limits on sprays, and growers record their orchards' treatments, intended buyers and harvest dates. Each orchard gets a guide with its remaining applications and last permitted days. Before releasing the draft as a new edition, a manager sees which fruit would need later picking or another buyer, and afterward each grower gets a notice of what changed for their own orchards. A manager can also list one new product without releasing the draft. Growers record their pickings, which staff can ship only to buyers who would take them, or write off.

NOTES.md has the rules that must always hold, and those that were decided where the spec is silent.

## Running it

    stet build
    MANAGER_NAME=meg MANAGER_PASSWORD='a long password' TIME_ZONE=Africa/Johannesburg tmp/main

| Setting | Default | |
|-|-|-|
| `MANAGER_NAME`, `MANAGER_PASSWORD` | | Adds the first manager, who invites everyone else |
| `TIME_ZONE` | UTC | The packhouse's, which decides when a last permitted day ends |
| `HOST`, `PORT` | 127.0.0.1, 8080 | Where it listens |
| `DATA` | data | The folder for its data |

## An example

This needs curl and jq. A manager releases a first edition and invites a grower, who sprays once. Then the buyer bans copper.

```sh
api() { curl -sS -X "$2" "127.0.0.1:8080$3" ${1:+-H "Authorization: Bearer $1"} ${4:+--json "$4"}; }
meg=$(api "" POST /login '{"name": "meg", "password": "a long password"}' | jq -r .token)

api $meg PUT /draft/products/cuprox '{"name": "Cuprox", "ingredients": ["copper"]}'
api $meg PUT /draft/buyers/nordic '{"name": "Nordic", "limits": {"copper": {"max_applications": 2, "waiting_days": 7}}}'
api $meg PUT /draft/buyers/pacific '{"name": "Pacific", "limits": {"copper": {"max_applications": 4, "waiting_days": 21}}}'
api $meg POST /editions "$(api $meg GET /draft/preview | jq '{fingerprint}')"

api "" POST /accept "$(api $meg POST /people '{"name": "ann"}' | jq '{code, password: "another password"}')"
ann=$(api "" POST /login '{"name": "ann", "password": "another password"}' | jq -r .token)
east=$(api $ann POST /orchards '{"name": "East", "buyers": ["nordic"], "harvest_date": "2027-06-30"}' | jq -r .id)
api $ann POST /orchards/$east/treatments '{"product": "cuprox", "applied_on": "2027-01-05"}'
api $ann GET /orchards/$east/guide     # one application is left, until 2027-06-23

api $meg PUT /draft/buyers/nordic '{"name": "Nordic", "limits": {"copper": {"max_applications": 0, "waiting_days": 7}}}'
preview=$(api $meg GET /draft/preview)
echo "$preview"                        # East would be shut out of Nordic, and Pacific would take it
api $meg POST /editions "$(echo "$preview" | jq '{fingerprint, note: "Nordic bans copper"}')"
sleep 1; api $ann GET /notices
```

## Sprays that have no rule

A treatment has no rule for a buyer if its product is unlisted, or that buyer has no rule for one of its ingredients. Within its own season, it shuts the fruit out of that buyer's market. **For later seasons, it has a wait of 30 days,** since nobody knows the true one. A longer wait for another of its ingredients still runs. The 30 days count wherever waits do: in guides' markets, previews, listings, notices, pickings, shipments and recalls.

## While a season is reopened

From a reopening until every reopened season is closed again, an orchard is judged in two ways: as it stands, and *as closed*, with the seasons, buyers and harvest date that it had just before the first of those reopenings. Both use today's treatments and pickings. Either way can earn a preview's line or the one notice, refuse a listing, or make a preview stale. Each total counts an orchard or a picking once, even if both ways harm it. Guides, shipments and recalls go by the orchard as it stands.

A preview's line and a notice are about the orchard as it stands, and each also has `as_closed`. That holds the line (with no `as_closed` of its own), or the `changes`, that a reopened orchard would get as closed, and is otherwise null.

There are three limits:
- **A season that was already reopened before the service had `as_closed` is judged only as it stands.** Until it's closed again, an edition can harm a later season's fruit unseen.
- **A mistaken closing may raise false alarms until the real one.** If a grower undoes it by reopening the season, the orchard is still judged as closed by that mistake.
- **With two or more seasons reopened, a reopened season after the open one isn't judged on its own plan.** That matters if it still has fruit on the trees, as after a mistaken closing. So close the earlier season again as soon as its late record is in.

## Warnings for growers

**A spray on the day of a picking counts against that picking, even if you sprayed after the fruit was off.** Dates can't show which came first, so wait until the next day to spray. Once that day's picking is recorded, your guide shows `picked_today` in place of `permitted`, but it can't warn of one that isn't recorded yet. Your guide speaks only of fruit that's picked on or after its harvest date, so an earlier picking may be inside a wait.

**If you reopen a season, close it again before you record the next season's fruit.** A picking belongs to the season that's open when you record it, and that season then can't be closed on an earlier day (`picked_later`). You can void the picking and record it again after the closing, but not once any of it has been shipped or written off.

## A warning for staff

**Check `GET /recalls` after you release a correction to a product, since a preview doesn't show recalls.** A shipment is judged by the buyers and limits of its own edition, but by the current edition's products. So new limits recall nothing, but a corrected product can, and so can one that's listed after it was sprayed.

## Routes

A technician may also do what a grower may, and a manager what a technician may. Staff can read every orchard, and ship or write off its pickings, but only its grower can change one.

| Who | Route | Body |
|-|-|-|
| Anyone | `POST /accept` | An invitation's `code`, and a `password` |
| | `POST /login` | `name`, `password` |
| | `GET /healthz` | |
| Grower | `POST /logout` | |
| | `POST /password` | `old_password`, `new_password` |
| | `GET`, `POST /orchards` and `GET`, `PUT /orchards/:id` | `name`, `buyers`, `harvest_date` |
| | `GET`, `POST /orchards/:id/treatments` | `product`, `applied_on` |
| | `POST /orchards/:id/treatments/:treatment_id/void` | `reason` |
| | `GET`, `POST /orchards/:id/pickings` and `GET …/pickings/:picking_id` | `picked_on`, `bins` |
| | `POST …/pickings/:picking_id/void` | `reason` |
| | `GET …/pickings/:picking_id/shipments`, `/recalls` | |
| | `POST /orchards/:id/seasons` closes a season | `last_picked`, `next_harvest_date` |
| | `DELETE /orchards/:id/seasons/:last_picked` reopens the latest | |
| | `GET /orchards/:id/guide`, `/notices`, `/editions`, `/editions/:number` | |
| Technician | `PUT`, `DELETE /draft/products/:product` | `name`, `ingredients` |
| | `PUT`, `DELETE /draft/buyers/:buyer` | `name`, and all of its `limits` |
| | `POST …/pickings/:picking_id/shipments` | `buyer`, `bins` |
| | `POST …/pickings/:picking_id/write-off` | `reason` |
| | `GET /draft`, `/draft/preview`, `/editions/:number/notices` | |
| Manager | `POST /editions` | The preview's `fingerprint`, and an optional `note` |
| | `POST /editions/products` lists a new product | `product`, `name`, `ingredients`, and an optional `note` |
| | `GET`, `POST /people` | `name` |
| | `PUT /people/:id` | `role`, `disabled` |
| | `POST /people/:id/reset`, for a forgotten password | |

`POST /editions/products` releases the current edition plus that product, and puts the product in the draft, whose other changes stay unreleased. It has no preview, so it's refused if it would harm any fruit. That can happen when the product was sprayed in a season that has since closed, and a buyer's wait for it is longer than the 30 days that it had while it was unlisted. Then draft the product, and release it with a preview.

A picking shows its `bins_left`, and the `buyers` who would take it. Except in a list, it also has `refusals`, with each other listed `buyer` and their `objections`, as in a market. Where an orchard would be `pick_later`, the one objection is `picked_too_soon`, with the `earliest_harvest`. A write-off takes all of the bins left, for good. The picking then shows `written_off`, with `bins`, `reason`, `at` and `by`, and behaves as one that has all been shipped. A shipment shows its `orchard`, `picking`, `edition`, `shipped_at`, `shipped_by` and `recall`. `GET /recalls` lists those whose `recall` is true: all of them for staff, and their own for a grower.

| 409 | when |
|-|-|
| `buyer_refuses` | a shipment's buyer wouldn't take the picking now |
| `not_enough_bins` | they would, but too few are left, or there are none to write off |
| `shipped` | a picking can't be voided, since some of it has been shipped or written off |
| `picked_later` | a season can't be closed, since it has a picking after `last_picked` |
| `already_listed` | a product can't be listed in one step, since the current edition has its code |
| `needs_preview` | listing it would delay some fruit, or cost stored fruit a buyer |

A notice's `changes` has the lists `products`, `strictest_limits`, `corrected_ingredients` and `markets`, whose lines each have a `before` and an `after`, and `other_buyers`. It also has `stranded`, as each line of a preview does, which is true if some buyer would have taken the fruit and now none would. Those are about the fruit on the trees. For stored fruit, both have `pickings`, which lists each that loses a buyer, with `picking`, `bins_left`, `lost_buyers` and `stranded`.

A list is `{"items": […], "next": …}`. Pass `next` as `?from=`, and a `limit` of up to 200. An error is `{"error": code, "message": …}`.

A preview has `next` too, and takes `from` but no `limit`. It needs a second page only once its lines pass 8 MiB. Then each page's totals (`orchards_shut_out`, `orchards_delayed`, `orchards_stranded`, `bins_losing_buyers` and `bins_stranded`) count that page and all before it, and `fingerprint` is null until the last.

| The status of | is one of |
|-|-|
| A product in a guide, today | `permitted`, `picked_today`, `no_rule`, `none_left`, `too_late` |
| A recorded treatment | `permitted`, `no_rule`, `over_limit`, `too_late`, `earlier_season`, `voided` |
| An orchard with a buyer | `open`, `pick_later` with the `earliest_harvest`, `shut_out` with up to 20 `objections`, and `has_more` if there are others |
| A revision's `effect` on that | `shut_out`, `delayed`, `eased`, `unchanged` |

## What's proved, and what isn't

Each of the rules in NOTES.md is below, with where its proof stops. The proofs hold for any limits, buyers, dates and stored records. These gaps apply throughout:
- Rules 5, 6 and 15 can fail for an orchard whose season was already reopened before the service had `as_closed`, until it's closed again. They also cover only the two ways, and not a season that lies between them.
- The proofs say nothing of a request that panics or runs out of time or memory, and they trust the library's store and sign-in.
- It's only tested that a route passes on the right caller, orchard and date, and writes its reply as JSON.
- A write that's proved to go ahead still has to pass the checks on every change, which are listed last. That those refuse nothing else is only tested.

**Guides and treatments (rules 1 to 3).** Proved:
- A guide, a treatment's status, a preview and a notice each use the orchard's stored plan (its intended buyers and harvest date), and each of its unvoided treatments once, with no others. A guide and a status use the current edition.
- A guide lists each of the edition's products. Its remaining applications and last permitted day come from the strictest limits among the intended buyers, and are no stricter than those. Products that share an active ingredient count together.
- A guide has the count and the strictest limit of every ingredient in those products, and the fruit's standing with every intended or listed buyer.
- Fruit is shut out just when its buyer isn't listed, or a treatment this season has no rule or is over a limit, and the objections given are true. They're complete unless there are over 20, and then the reply says so. A later picking date is the first on which all of the buyer's waits have run out, including the 30 days for a spray with no rule.
- Neither a product nor a recorded treatment is shown as permitted unless every intended buyer has a rule for each of its ingredients. Unless it's voided or in a closed season, it's permitted just when it's within all of those rules, and otherwise its status gives the true reason. But a product that would be permitted is `picked_today` just when the orchard has an unvoided picking of that day.

Only tested: that a plan, a treatment or a drafted limit is saved as it was sent, and that a list's pages leave nothing out.

**Following the guide (rule 4).** Proved: if an intended buyer would take the fruit on the trees on its harvest date, or on some later day, they still would on that day after a spray that the guide permits. That's for one spray at a time, by an up-to-date guide. A guide permits nothing on the day of a recorded picking, unless that has been voided.

**Previews and releases (rule 5).** Proved:
- A preview has one line for each orchard that needs one, and no others. An orchard needs one if an intended market isn't open, now or under the draft, or if a picking loses a buyer.
- Each page goes on from where the previous one ended. The last runs to the last orchard, and only it has a fingerprint. A page's lines fit in 8 MiB, unless it has just one.
- A line's `pickings` has each of the orchard's pickings that has bins left and loses a buyer, once, and no others. Its bins left, lost buyers and `stranded` are true.
- The totals count the orchards that the draft would shut out of a market, delay or strand, and the bins that it would cost a buyer or strand. Each page adds its own lines to the totals of the pages before.
- An orchard with intended buyers has a line marked `stranded` just when some listed buyer would take its fruit now, at once or after a wait, and none would under the draft. An orchard with no intended buyers is never marked so, though its pickings can be.
- A market is marked `shut_out` just when it's lost, `delayed` just when the fruit has to wait longer than it did, and `eased` just when it's regained or the fruit can go sooner. A line's other buyers are all those who aren't intended and would take the fruit under the draft, at once or after a wait.
- A manager's release of a changed draft goes ahead just when it quotes the fingerprint that the whole preview has at that moment. A release works that out just before it saves, and again if any draft, edition or orchard's record has changed since. It's proved that no such change is missed, and taken on trust that the fingerprint is otherwise the same.
- Only a manager releases an edition. It's always the next in number, and is either the draft or a listing (below). A released edition never changes, and no grower can edit the draft.

Only tested: that the fingerprint changes just when NOTES.md calls a preview stale, and that a page's `next` is read back as it was sent. So is a release with the largest orchard, or with 1,000 refused orchards while treatments come in. Nothing can show that the manager read the preview.

What catches an edit that would release the draft without a preview:
- `stet prove` fails for any route or job that could save an edition without calling `State.approve` for it, however it queues the notices. Such a change is also refused as it's saved.
- The compiler refuses code that reaches `State.approve` except through `editions.publish`, which is proved to check the fingerprint, or `editions.publish_product`, which is proved to release only a harmless listing. It refuses code that reaches those except through their routes' handlers, `editions.release` and `editions.list_product`. It also refuses code that works out a fingerprint by `Trail.fingerprint` anywhere but in the release's handler or the preview's.
- No proof catches an edit to the release's or the preview's handler, or a route that calls `editions.release` with a fingerprint that it got from the preview's handler or hashed for itself. Scenes test the handlers as they are. Nor does one catch new code in src/state.stet that sets `approved_edition` itself.

**Listing a product in one step (rules 5, 11 and 12).** Proved:
- Only a manager's listing is saved. Its edition is the current one plus that product, whose code it didn't have. The draft then has that product, and its other products and its buyers are as they were.
- Going by the stored records at that moment, it delays and shuts out no orchard's intended market, strands no orchard, and costs no picking with bins left a buyer.
- A manager's well-formed listing goes ahead unless its code is listed or it would do one of those harms. The checks on every change also refuse one that would overfill the draft.

Only tested: that the request's fields are checked and passed on, which refusal is given, that a refused or interrupted listing saves nothing, and the order of the edition's products.

**Notices (rule 6).** Proved:
- Going by its records when the notice is written, an orchard gets one just when the edition makes a change of a kind that NOTES.md names, strands it, or costs a picking a buyer.
- A notice lists each such change, with true values for before and after, and nothing else. Its `stranded` and `pickings` are as in a preview. It offers the other buyers just when a market that it lists isn't open. It compares only the new edition's products, and relies on the check below that none is ever dropped.
- If there's no notice, the new edition's products are permitted on the same days as before, the same intended buyers would take the fruit on its harvest date, and no stored fruit loses a buyer.
- Every release or listing queues every orchard for the job that writes notices, given that no id is empty. Each step of that job takes an orchard off the queue, or ends the job.
- No orchard leaves the queue without the notice that it's owed. No notice is written in any other way, changed, or addressed to another grower.

Only tested: that the job runs to its end, through each single crash or fault that the simulation can cause, and that growers can then fetch their notices.

**Growers' records (rule 7).** Proved:
- A grower's stored records can be opened only for that grower, for staff, or by the job that writes notices. An orchard's guide, treatments and pickings are refused to everyone else.
- No route or job lets anyone but its grower change an orchard or its treatments, removes an orchard, or erases or edits a treatment except to void it.
- None lets anyone but its grower record or void a picking, or erases or edits one except to void it or add a shipment or a write-off. Only staff add those, and none is edited or removed.

Only tested: that another grower learns nothing from a count, a cursor or a refusal, by playing scenes with and without a record and comparing the replies. Accounts and roles are only tested too, and a manager who resets a grower's password can sign in as that grower. The generated access tests leave out `POST /accept` and `POST /password`, which have scenes of their own.

**Seasons (rules 8 and 15).** Proved:
- Closing or reopening a season leaves every season's buyers as they were, and a new season begins with those of the one before.
- No route or job reopens a season without keeping the orchard's plan as closed, or changes or drops that plan while it has fewer closed seasons than it had. The closing that makes up the number drops it.
- What's said above of previews, listings and notices holds for a reopened orchard in both ways. It gets a line or a notice just when either way earns one, with an `as_closed` just when that way does, and any other orchard has none. A total counts an orchard or a picking once if either way harms it.

Only tested: which closings and reopenings are refused, including `picked_later`, that the routes save the result, and that a change of plan reaches no other season.

**Pickings, shipments, write-offs and recalls (rules 9, 10, 13 and 14).** Proved:
- A picking's `buyers` are just those who would take it, under the current edition and on the orchard's stored treatments and seasons. Its bins left are those that were picked less those that were shipped, or none after a write-off. A voided one has no bins left, buyers or refusals. Otherwise, its `refusals` have every other listed buyer, with the objections that the orchard would have drawn on the day of the picking.
- No buyer would take a picking if, in the 30 days that end with it, the orchard had a recorded spray that they have no rule for, in any season.
- Under any one edition, a spray dated after a picking changes no buyer's answer.
- No route or job adds a shipment unless it names the current edition and its buyer would take the picking at that moment. None ships and writes off more bins than were picked, writes off other than all the unshipped bins, or leaves a voided picking with a shipment or a write-off. A shipment is saved with the buyer and bins that were asked for.
- When a picking is checked for recalls, each of its shipments is judged, and is recalled just when its buyer wouldn't take the picking under the buyers and limits of the shipment's own edition, going by the current edition's products and the stored treatments and seasons.

Only tested: that a picking or a write-off's reason is saved as it was sent, that a shipment, a write-off or a voiding which should go ahead does, and which refusal the others get. It's also only tested that `GET /recalls` checks every picking of every orchard that the caller may see, and that its pages, and those of a picking's shipments, leave nothing out.

**Checked on every change.** Nothing is saved unless a released product stays listed, and the numbers of products, buyers, orchards, treatments, pickings, shipments and closed seasons stay within their limits.

## Where things are

- src/rulebook.stet, crop, assessment, guide, market, impact and changes do the calculations, in that order, with no server.
- For fruit that has been picked, src/spray_log.stet finds who would take it, picked.stet why the others wouldn't, and losses.stet what a revision would cost it.
- src/staleness.stet works out a preview's fingerprint, and listing.stet whether a new product can do without a preview.
- src/state.stet and records.stet have the stored data, and access.stet says who may do what. Most other modules each have one group of routes.
- Four files only define terms for the claims: meaning.stet for the buyers' requirements, on_record.stet for what the stored rows say, changes_meaning.stet for what a notice lists, and release_rules.stet for what every change has to do about releases.
- The .tests files are beside what they test. The scripts in test/ run the built server, and so do those in slow/, which the gate leaves to `slow/run.sh`.
