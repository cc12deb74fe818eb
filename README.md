# Orchard Spray Guide Editions

An HTTP service for one citrus packhouse. Technical staff draft each buyer's limits on sprays, and growers record their orchards' treatments, intended buyers and harvest dates. Each orchard gets a guide with its remaining applications and last permitted days. Before releasing the draft as a new edition, a manager sees which fruit would need later picking or another buyer, and afterward each grower gets a notice of what changed for their own orchards.

NOTES.md has the open questions, and the rules that were decided where the spec is silent.

## Running it

    stet build
    MANAGER_NAME=meg MANAGER_PASSWORD='a long password' TIME_ZONE=Africa/Johannesburg tmp/main

| Setting | Default | |
|-|-|-|
| `MANAGER_NAME`, `MANAGER_PASSWORD` | | Adds the first manager, who invites everyone else |
| `TIME_ZONE` | UTC | The packhouse's, which decides when a last permitted day ends |
| `HOST`, `PORT` | 127.0.0.1, 8080 | Where it listens |
| `DATA` | data | The folder for its data |

## An example

This needs curl and jq. A manager releases a first edition and invites a grower, who sprays once. Then the buyer bans copper.

```sh
api() { curl -sS -X "$2" "127.0.0.1:8080$3" ${1:+-H "Authorization: Bearer $1"} ${4:+--json "$4"}; }
meg=$(api "" POST /login '{"name": "meg", "password": "a long password"}' | jq -r .token)

api $meg PUT /draft/products/cuprox '{"name": "Cuprox", "ingredients": ["copper"]}'
api $meg PUT /draft/buyers/nordic '{"name": "Nordic", "limits": {"copper": {"max_applications": 2, "waiting_days": 7}}}'
api $meg PUT /draft/buyers/pacific '{"name": "Pacific", "limits": {"copper": {"max_applications": 4, "waiting_days": 21}}}'
api $meg POST /editions "$(api $meg GET /draft/preview | jq '{fingerprint}')"

api "" POST /accept "$(api $meg POST /people '{"name": "ann"}' | jq '{code, password: "another password"}')"
ann=$(api "" POST /login '{"name": "ann", "password": "another password"}' | jq -r .token)
east=$(api $ann POST /orchards '{"name": "East", "buyers": ["nordic"], "harvest_date": "2027-06-30"}' | jq -r .id)
api $ann POST /orchards/$east/treatments '{"product": "cuprox", "applied_on": "2027-01-05"}'
api $ann GET /orchards/$east/guide     # one application is left, until 2027-06-23

api $meg PUT /draft/buyers/nordic '{"name": "Nordic", "limits": {"copper": {"max_applications": 0, "waiting_days": 7}}}'
preview=$(api $meg GET /draft/preview)
echo "$preview"                        # East would be shut out of Nordic, and Pacific would take it
api $meg POST /editions "$(echo "$preview" | jq '{fingerprint, note: "Nordic bans copper"}')"
sleep 1; api $ann GET /notices
```

## Routes

A technician may also do what a grower may, and a manager what a technician may. Staff can read every orchard, but only its grower can change one.

| Who | Route | Body |
|-|-|-|
| Anyone | `POST /accept` | An invitation's `code`, and a `password` |
| | `POST /login` | `name`, `password` |
| | `GET /healthz` | |
| Grower | `POST /logout` | |
| | `POST /password` | `old_password`, `new_password` |
| | `GET`, `POST /orchards` and `GET`, `PUT /orchards/:id` | `name`, `buyers`, `harvest_date` |
| | `GET`, `POST /orchards/:id/treatments` | `product`, `applied_on` |
| | `POST /orchards/:id/treatments/:treatment_id/void` | `reason` |
| | `POST /orchards/:id/seasons` closes a season | `last_picked`, `next_harvest_date` |
| | `DELETE /orchards/:id/seasons/:last_picked` reopens the latest | |
| | `GET /orchards/:id/guide`, `/notices`, `/editions`, `/editions/:number` | |
| Technician | `PUT`, `DELETE /draft/products/:product` | `name`, `ingredients` |
| | `PUT`, `DELETE /draft/buyers/:buyer` | `name`, and all of its `limits` |
| | `GET /draft`, `/draft/preview`, `/editions/:number/notices` | |
| Manager | `POST /editions` | The preview's `fingerprint`, and an optional `note` |
| | `GET`, `POST /people` | `name` |
| | `PUT /people/:id` | `role`, `disabled` |
| | `POST /people/:id/reset`, for a forgotten password | |

A list is `{"items": […], "next": …}`. Pass `next` as `?from=`, and a `limit` of up to 200. An error is `{"error": code, "message": …}`.

| The status of | is one of |
|-|-|
| A product in a guide, today | `permitted`, `no_rule`, `none_left`, `too_late` |
| A recorded treatment | `permitted`, `no_rule`, `over_limit`, `too_late`, `earlier_season`, `voided` |
| An orchard with a buyer | `open`, `pick_later` with the `earliest_harvest`, `shut_out` with the `objections` |
| A revision's `effect` on that | `shut_out`, `delayed`, `eased`, `unchanged` |

## What's proved, and what isn't

**Proved,** for any rules, buyers, dates and treatments:
- A product's remaining applications and last permitted day come from the strictest limits among the orchard's intended buyers, and are no stricter than those.
- Products that share an active ingredient count together toward its seasonal limit.
- Neither a guide's product nor a recorded treatment is judged permitted unless every intended buyer has a rule for each of its ingredients. In the current season, it's permitted just when it's within all of those rules.
- If an intended buyer would take the fruit on its harvest date, they still would after a spray that the guide permits.
- Fruit is shut out just when its buyer isn't listed, or a treatment this season has no rule or is over a limit. A later picking date is the first on which all of the buyer's waits have run out.
- Comparing two editions for an orchard marks every intended market that it would lose, and every open one for which it would have to pick later. Any other buyer that it suggests would take the fruit, at once or after a wait.
- If that comparison finds nothing to tell a grower, the new edition's products are permitted on the same days as before, and the same intended buyers would take the fruit on its harvest date.
- A grower's stored records can be opened only for that grower, for staff, or by the job that writes notices. That trusts sign-in.

**Checked on every change,** which saves nothing if it fails: only staff edit the draft, only a manager releases, editions and notices never change, only its grower changes an orchard or its treatments, and a treatment can only be voided, never edited or erased.

**Only tested:** gathering an orchard's treatments, the current edition and today's date for those calculations, and putting their answers in a reply; that the preview visits every orchard; that a release needs an up-to-date preview; that each affected orchard gets one notice, through crashes and disk faults, and what a notice lists; closing seasons; and accounts and roles.

## Where things are

- src/meaning.stet defines the requirements for the claims. rulebook, crop, assessment, guide, market, impact and changes do the calculations, in that order, with no server.
- src/state.stet and records.stet have the stored data, and access.stet says who may do what. Most other modules each have one group of routes.
- The .tests files are beside what they test, and test/run.stet runs the built server.
