# Orchard Spray Guide Editions

A citrus packhouse sells to buyers who each limit how often an active ingredient may be sprayed, and how soon afterward the fruit may be picked. This HTTP service tells each grower what they may still spray, and until when. It shows a manager which fruit new limits would harm before they take effect, and it lets staff ship fruit only to a buyer who would take it.

## How it works

Technicians and managers are the packhouse's **staff**. They keep one **draft** of the spray products and the buyers' limits, which a manager releases as a numbered **edition**. Only the latest edition is in force.

A grower gives each orchard a **plan**, which is its intended buyers and harvest date, and records each spray as a **treatment**. The orchard's **guide** shows every product's remaining applications and last permitted day, by the strictest of those buyers. It also shows whether each buyer's **market** is open to the fruit, needs it picked later, or is shut.

A **season** is one crop of an orchard. Its grower closes it after the harvest, which starts the count of applications again, and can reopen it to add a late record. A mistaken record is **voided**, so that it stays on file but no longer counts.

A **picking** is some bins of fruit that were picked on one day. Staff send them to buyers in **shipments**, or **write off** all that are left. A shipment is **recalled** if the records later show that its buyer wouldn't have taken it.

Before a release, the manager reads a **preview** of the draft's **harm**. A draft harms fruit on the trees if it delays it, shuts it out of an intended market, or **strands** it by taking away its last possible buyer. It harms picked fruit if it costs it any buyer. The release has to quote the preview's **fingerprint**, and is refused as stale if the draft or its harm has changed since. Each grower then gets a **notice** of what changed for their own orchards.

A manager can also release one new product by itself, as a **listing**. That has no preview, so it's refused if it would harm any fruit. In that case, draft the product and release it in the usual way.

## Running it

    stet build
    MANAGER_NAME=meg MANAGER_PASSWORD='a long password' TIME_ZONE=Africa/Johannesburg tmp/main

| Setting | Default | Purpose |
|-|-|-|
| `MANAGER_NAME`, `MANAGER_PASSWORD` | | These add the first manager, who invites everyone else. |
| `TIME_ZONE` | UTC | The packhouse's time zone decides when a day ends. |
| `HOST`, `PORT` | 127.0.0.1, 8080 | The service listens at this address. |
| `DATA` | data | It keeps its data in this folder. |

## An example

Start the service as above, with no data yet, and run these steps in bash in another terminal. They need curl and jq. [API.md](API.md) has all of the routes and their replies.

Meg, the manager, drafts one product and two buyers, and releases the first edition.

```sh
api() { curl -sS -X "$2" "127.0.0.1:8080$3" ${1:+-H "Authorization: Bearer $1"} ${4:+--json "$4"}; }
meg=$(api "" POST /login '{"name": "meg", "password": "a long password"}' | jq -r .token)

api $meg PUT /draft/products/cuprox '{"name": "Cuprox", "ingredients": ["copper"]}' | jq -r .name
api $meg PUT /draft/buyers/nordic \
  '{"name": "Nordic", "limits": {"copper": {"max_applications": 2, "waiting_days": 7}}}' | jq -r .name
api $meg PUT /draft/buyers/pacific \
  '{"name": "Pacific", "limits": {"copper": {"max_applications": 4, "waiting_days": 21}}}' | jq -r .name
api $meg POST /editions "$(api $meg GET /draft/preview | jq '{fingerprint}')" | jq -r '"Edition \(.number)"'
```
```text
Cuprox
Nordic
Pacific
Edition 1
```

She invites Ann, a grower, whose orchard East is meant for Nordic. Ann records one spray, and asks her guide how much Cuprox she has left.

```sh
api "" POST /accept "$(api $meg POST /people '{"name": "ann"}' | jq '{code, password: "another password"}')"
ann=$(api "" POST /login '{"name": "ann", "password": "another password"}' | jq -r .token)

east=$(api $ann POST /orchards '{"name": "East", "buyers": ["nordic"], "harvest_date": "2027-06-30"}' | jq -r .id)
api $ann POST /orchards/$east/treatments '{"product": "cuprox", "applied_on": "2027-01-05"}' | jq -r .status
api $ann GET /orchards/$east/guide | jq '.products[0].allowance'
```
```text
permitted
{
  "remaining_applications": 1,
  "waiting_days": 7,
  "last_permitted_day": "2027-06-23"
}
```

Nordic now bans copper. The preview shows that East would be shut out of that market, and that Pacific would still take its fruit.

```sh
api $meg PUT /draft/buyers/nordic \
  '{"name": "Nordic", "limits": {"copper": {"max_applications": 0, "waiting_days": 7}}}' | jq -r .name
preview=$(api $meg GET /draft/preview)
echo "$preview" | jq '.orchards[] | {name, effect: .markets[0].effect, other_buyer: .other_buyers[0].buyer}'
```
```text
Nordic
{
  "name": "East",
  "effect": "shut_out",
  "other_buyer": "pacific"
}
```

Meg releases the ban, and a moment later Ann has her notice.

```sh
api $meg POST /editions "$(echo "$preview" | jq '{fingerprint, note: "Nordic bans copper"}')" |
  jq -r '"Edition \(.number)"'
sleep 1
api $ann GET /notices | jq '.items[] | {orchard_name, note} + (.changes.markets[0] | {buyer, effect})'
```
```text
Edition 2
{
  "orchard_name": "East",
  "note": "Nordic bans copper",
  "buyer": "nordic",
  "effect": "shut_out"
}
```

## Warnings for growers

**A spray on the day of a picking counts against that picking, even if you sprayed after the fruit was off.** Dates can't show which came first, so wait until the next day to spray. Once that day's picking is recorded, your guide shows `picked_today` in place of `permitted`, but it can't warn of one that isn't recorded yet. Your guide speaks only of fruit that's picked on or after its harvest date, so an earlier picking may be inside a wait.

**A spray that a buyer has no rule for shuts that season's fruit out of their market, and makes later seasons' fruit wait 30 days.** That applies if the product isn't in the edition, or the buyer has no limit for one of its ingredients. A longer wait for another of its ingredients still runs.

**If you reopen a season, close it again before you record the next season's fruit.** A picking belongs to the season that's open when you record it, and that season then can't be closed on an earlier day (`picked_later`). You can void the picking and record it again after the closing, but not once any of it has been shipped or written off.

## Warnings for staff

**A shipment can't be corrected or undone, and nor can a write-off.** Check the picking, the buyer and the number of bins before you send one.

**Send each shipment with its own `Idempotency-Key` header.** If its reply is lost, you can resend it with the same key within a day, and it counts only once. Without a key, it can count twice.

**Check `GET /recalls` after you release a correction to a product, since a preview doesn't show recalls.** A shipment is judged by the buyers and limits of its own edition, but by the current edition's products. So new limits recall nothing, but a corrected product can, and so can one that's listed after it was sprayed.

**Enable someone who is disabled before you reset their password.** Until then, the reset is refused with 409 `taken`.

## While a season is reopened

Until every reopened season is closed again, an orchard is judged in two ways. One is **as it stands**. The other is **as closed**, with the seasons and plan that it had just before the first of those reopenings. Both use today's treatments and pickings. Either way can put the orchard in a preview, earn its notice, refuse a listing or make a preview stale. Guides, shipments and recalls go by the orchard as it stands.

This has three limits:
- **With two or more seasons reopened, a reopened season after the open one isn't judged on its own plan.** That matters if it still has fruit on the trees, as after a mistaken closing. So close the earlier season again as soon as its late record is in.
- **A mistaken closing may raise false alarms until the real one.** If a grower undoes it by reopening the season, the orchard is still judged as closed by that mistake.
- **A season that was reopened before the service had the two ways is judged only as it stands.** Until it's closed again, an edition can harm a later season's fruit unseen.

## What's proved, and what's only tested

`stet prove` checks the proofs, which hold for any limits, buyers, dates and records. `stet test --scripts` runs the tests. The numbers below are those of the rules in [NOTES.md](NOTES.md).

**Guides (rules 1 to 4).** It's proved that a guide uses just the strictest limits among the intended buyers, counts each unvoided treatment once, and counts products together if they share an ingredient. Every status and objection that a guide or a treatment shows is true, and nothing is permitted without a rule. A guide permits nothing on the day of an unvoided picking. One spray that an up-to-date guide permits costs the fruit on the trees no intended buyer and no delay.

**Previews and releases (rule 5).** It's proved that a preview shows all the fruit that the draft would harm, and that its lines and totals are true. In an orchard with no intended buyers, only picked fruit counts. Only a manager releases, an edition is either the draft or a listing, and it never changes. A release of a changed draft goes ahead just when it quotes the preview's present fingerprint, which is trusted to stay the same while the data does. It's only tested that the fingerprint changes just when a preview is stale, and that the routes take it from the manager and don't supply it themselves. Nothing can show that the manager read the preview.

**Listings (rules 5, 11 and 12).** It's proved that only a manager lists a product, and that this changes only that product in the edition and the draft. A new product is refused just when it would harm some fruit or overfill the draft.

**Notices (rule 6).** It's proved that each edition queues every orchard, given that no id is empty, and that none leaves the queue without the one notice that it's owed. A notice has every change that NOTES.md names and no others, goes to the orchard's grower, and never changes. It's only tested that the queue is worked to its end, even after a crash, and that growers can then fetch their notices.

**Records (rules 7 and 14).** It's proved that a grower's records are opened only for that grower, for staff, or to write notices. Only that grower changes them, none is erased, and a treatment or a picking is edited only to void it. Only staff add shipments and write-offs, and nobody edits or removes one. It's only tested that another grower learns nothing from a count, a cursor or a refusal. Accounts and roles are only tested too, and a manager who resets a grower's password can sign in as that grower.

**Seasons (rules 8 and 15).** It's proved that closing and reopening leave every season's buyers as they were, and that the plan as closed is kept until the seasons are closed again. What's proved of previews, listings and notices holds in both ways, and a total counts an orchard or a picking once. Rules 5, 6 and 15 reach no further than the three limits above allow. It's only tested that the right closings and reopenings are refused, and that a change of plan reaches no other season.

**Pickings and shipments (rules 9, 10 and 13).** It's proved that a picking shows its true buyers, refusals and bins left, and that a later spray changes no buyer's answer. Bins go only to a buyer who would take them, and never if they were picked within the 30-day wait. No more are shipped and written off than were picked. Each shipment that's checked for a recall gets the right answer, but it's only tested that `GET /recalls` checks them all.

**Throughout,** it's only tested that a route passes on the right caller, orchard and date, saves what was sent, gives the right refusal and writes its JSON, that a cursor reads back, and that a list's pages leave nothing out. The limits on how much is stored, and that a released product stays listed, are checked on every change. That they refuse nothing else is only tested, as is that a valid shipment, write-off or voiding goes ahead. The proofs trust the library's store and sign-in, and say nothing of a request that panics or runs out of time or memory.

[AGENTS.md](AGENTS.md) shows a programmer around the code.
