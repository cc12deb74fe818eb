# Notes

## Rules that must always hold
1. My guide always uses the strictest limit among my orchard's intended buyers.
2. Products that share an active ingredient count together toward its seasonal limit.
3. A treatment with no rule on record is never shown to me as permitted.
4. If I spray as my guide permits, the fruit on my trees loses none of its intended buyers and needn't be picked later.
5. No edition is released until a manager has been shown which fruit it would delay, shut out or strand, and which stored fruit would lose a buyer. A released edition never changes.
6. When an edition changes my guide or my markets, or costs my stored fruit a buyer, I get one notice of it for that orchard. When it strands my orchard, that notice says so.
7. No other grower sees my records, nobody else changes them, and no treatment or picking is ever erased.
8. Reopening seasons and closing them again, with no change of plan between, leaves every season's buyers as they were.
9. No bins are shipped to a buyer who wouldn't take them at that moment, and the bins that are shipped and written off never exceed those picked.
10. A spray dated after a picking never changes who would take it.
11. Listing a product in one step releases nothing else from the draft, and loses none of our other work on it.
12. Only a manager can list a product in one step.
13. No bins go to a buyer if they were picked less than 30 days after a spray that the buyer has no rule for.
14. A shipment or a write-off is the packhouse's record. Only staff make one, and it's never edited or removed.
15. Reopening a season never hides from the manager or from me an edition's harm to my orchard as it stands, or as closed. This rule covers those two ways, and no others.

## Other rules

### Limits and editions
- A limit is a number of applications of an active ingredient in a season, and a number of days to wait. Doses and residue levels aren't modeled. A limit of no applications is a ban, which a guide shows as `none_left`.
- The draft carries on from each release, and the latest edit to a buyer or a product wins. It can't be released while it's the same as the current edition.
- A new edition applies at once to treatments that were already made.
- A released product can be corrected but not removed. A buyer can be removed, which shuts out the orchards meant for them. They can then stay in a plan, but can't be added to one.
- A listing puts its product in the new edition in the order of codes, and in the draft in place of any with that code.
- A listing is refused first if the current edition has its code, then for harm, and then if the draft would have too many products. Fruit that was shut out and now only has to wait isn't harmed.

### Orchards and treatments
- An orchard can't be removed, or pass to another grower.
- An orchard with no intended buyers has no rules, so nothing is permitted. It's left out of previews and notices unless one of its pickings loses a buyer, and the orchard itself is never stranded.
- A harvest date is the first day of picking. After a spray on the 1st with a wait of 7 days, fruit may be picked on the 8th.
- Each treatment is one application, so two products in one tank count twice toward an ingredient that they share. An unlisted product counts toward no ingredient.
- A treatment or a picking can't be dated after today or in a closed season. Otherwise it's recorded, even if it breaks a limit, names an unlisted product, has no buyer or is picked before the harvest date.
- A treatment's status follows the current edition and plan. Once an ingredient is over its limit, all of the season's treatments with it are `over_limit`.
- Any unvoided picking makes that day's guide show `picked_today`, even with no bins left. That changes no allowance, notice or treatment's status.

### Seasons
- Until a season is closed, every treatment counts, however old it is. Staff needn't approve a closing or a voiding, though both give applications back.
- A season can be closed from the day after its last picking, which can't be before its harvest date, or before an unvoided picking that was recorded while that season was open. That refusal, `picked_later`, comes after all the others. Its first closing carries its buyers on to the next.
- A closed season's treatments no longer count toward a limit or shut fruit out, except for that season's own pickings, but their waits still run. A ban has its own wait. The 30 days for a spray with no rule count wherever any other wait does.
- Reopening a season brings back its buyers and harvest date, and buyers that are changed then belong to it alone. Closing it again brings back the following season's buyers, even one who has since been dropped, but takes the harvest date from the request.

### Pickings and shipments
- A picking is judged as an orchard is, on the treatments dated on or before its day and in the season that now holds that day. Intended buyers and the harvest date don't matter.
- A picking can be voided even in a closed season, and then has no bins left, buyers or refusals. One that has all been shipped or written off still shows who would take it.
- A shipment is refused first for its buyer, then for too few bins, and then for being one too many. A grower who tries to ship or write off gets 403 for their own picking and 404 for another's.
- A recall goes by today's treatments and seasons, and lasts just while the buyer wouldn't take the picking. So reopening a season can cause one, and new limits can't lift one. It gives no bins back, and sends no notice.
- Pickings and shipments are listed newest first. Recalls are listed by orchard, picking and shipment, each oldest first.

### Previews and notices
- A preview lists every orchard with an intended market that isn't open, before or after, even if its harvest date has passed, and every orchard with a picking that loses a buyer. A line has all of its orchard's intended markets and other buyers, whatever earned it.
- A revision strands an orchard if some listed buyer, intended or not, would take its fruit under the current edition, at once or after a wait, and none would under the new one.
- A picking with bins left loses each buyer who would take it under the current edition but not the new one, and is stranded if it loses one and then has none.
- A preview's totals count only what the draft harms. An orchard can count in several, and stranded bins also count as losing a buyer.
- A preview is stale just when one of these differs from what its pages showed: the draft, the edition's number, which orchards' markets are marked `shut_out` and which `delayed`, a delayed market's new `earliest_harvest`, which pickings lose which buyers, or which orchards or pickings are stranded. Each of a reopened orchard's two ways is compared separately, so reopening or closing a season of an orchard that the draft harms makes it stale too. Numbers of bins don't count, and nor does the order of an orchard's buyers or of a buyer's limits.
- A notice lists each change to a product's allowance, to an ingredient's strictest limit, to the ingredients of a product that counts toward one of those limits, and to the fruit's standing with an intended buyer, even in objections beyond the 20 that are shown. Being stranded, or a picking's losing a buyer, earns one too. Any other change in which other buyers would take the fruit on the trees, a new name, or a new product with no rule earns none.
- Notices are written after a release, one orchard at a time, from its records at that time, so one can differ from the preview. Growers fetch them from the service, which sends no mail.

### People
- An invitation lasts a week, and works only while whoever made it is a manager. Anyone who is invited or reset is a grower until they have accepted and been given another role.
- A reset ends the old password, and gives the manager a new invitation code to pass on. That is the one way round rule 7.
- A name whose code hasn't been used can be invited again, which ends that code. If its account has orchards, only a reset gives it a new one.
- Managers can't change their own role, or disable or reset themselves.

### Sizes and times
- Products, ingredients and buyers are named by codes of up to 64 lower-case letters, digits and hyphens. Dates are in the years 2000 to 2999, and a limit's two numbers go up to 999.
- There may be 1,000 products of 8 ingredients each, 100 buyers of 1,000 limits each, 1,000 orchards for a grower, 10,000 treatments, 1,000 pickings and 200 closed seasons for an orchard, and 100 shipments for a picking. Voided records count toward those.
- A preview's page, a page of recalls, a release or a listing may take up to five minutes.
- If a record is saved during a release, other writes wait while it checks the preview again, which is about a second for a million treatments. They also wait while a listing looks for harm. With the largest rulebook, that's about a second if 400 orchards that are meant for every buyer have had the product.
- Other writes wait for each notice too. With the largest rulebook, an orchard that's meant for every buyer takes about 0.4 s. With 1,000 pickings and 10,000 treatments it takes about a second, or five if those have 8,000 different ingredients. A reopened orchard takes twice as long.

### Data from earlier versions
- A season that was reopened before the service kept the following season's buyers closes as if for the first time.
- If one season was reopened before the service kept the plan as closed, and another is reopened now, the orchard is judged as closed by the plan from just before this reopening, until this season is closed again.
- A notice from before there were `stranded`, `pickings` or `as_closed` shows them as false, empty and null.
