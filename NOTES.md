# Notes

## Rules that must always hold
1. My guide always uses the strictest limit among my orchard's intended buyers.
2. Products that share an active ingredient count together toward its seasonal limit.
3. A treatment with no rule on record is never shown to me as permitted.
4. If I spray as my guide permits, the fruit on my trees loses none of its intended buyers and needn't be picked later.
5. No edition is released until a manager has been shown which fruit it would delay, shut out or strand, and which stored fruit would lose a buyer. A released edition never changes.
6. When an edition changes my guide or my markets, or costs my stored fruit a buyer, I get one notice of it for that orchard. When it strands my orchard, that notice says so.
7. No other grower sees my records, nobody else changes them, and no treatment or picking is ever erased. A shipment or a write-off is the packhouse's record, and is never edited or removed.
8. Reopening seasons and closing them again, with no change of plan between, leaves every season's buyers as they were.
9. No bins are shipped to a buyer who wouldn't take them at that moment, and never more than were picked.
10. A spray dated after a picking never changes who would take it.
11. Listing a product in one step releases nothing else from the draft, and loses none of our other work on it.
12. Only a manager can list a product in one step.
13. No bins go to a buyer if they were picked less than 30 days after a spray that the buyer has no rule for.
14. Bins shipped and written off never exceed those picked, and only staff write them off.
15. Reopening a season never hides from the manager or from me an edition's harm to my orchard as it stands, or as closed. This rule covers those two ways, and no others.

## Other rules
- Limits are set on active ingredients, as a number of applications in a season and a number of days to wait. Doses and residue levels aren't modeled.
- A buyer who says nothing about an ingredient doesn't allow it. Every intended buyer needs a rule for every ingredient of a product, and fruit that has had such an ingredient is shut out of that buyer's market.
- Each recorded treatment is one application, so two products in one tank count twice toward an ingredient that they share.
- A new edition applies to treatments that were already made, from the moment of its release.
- Products, ingredients and buyers are named by codes of up to 64 lower-case letters, digits and hyphens.
- There is one draft, which all staff share and which carries on from each release. The latest edit to a buyer or a product wins.
- A limit of no applications is a ban, which a guide shows as `none_left`.
- A picking makes that day's guide show `picked_today` even if it has no bins left, unless it's voided. It changes no allowance, notice or treatment's status.
- A released product can be corrected but not removed. A buyer can be removed, which shuts out the orchards meant for them. They can then stay in a plan, but can't be added to one.
- A draft that's the same as the current edition can't be released.
- Listing a product in one step releases the current edition plus that product, which takes its place in the order of codes. It also replaces any drafted product with that code, and makes earlier previews stale.
- A listing is refused first if the current edition has its code, then if a preview of it would mark a market `shut_out` or `delayed`, strand an orchard or show a picking that loses a buyer, and then if the draft would have too many products. Fruit that was shut out and now only has to wait doesn't hold it up.
- An orchard can't be removed, or pass to another grower.
- An orchard with no intended buyers has no rules, so nothing is permitted. It's left out of previews and notices unless one of its pickings loses a buyer, and the orchard itself is never stranded.
- A harvest date is the first day of picking. After a spray on the 1st with a wait of 7 days, fruit may be picked on the 8th.
- A treatment is recorded even if it breaks a limit or names an unlisted product. An unlisted product counts toward no ingredient, and shuts its season's fruit out of every market until an edition lists it.
- A treatment or a picking can't be dated after today or in a closed season. Dates are in the years 2000 to 2999.
- A treatment's status follows the current edition and plan. Once an ingredient is over its limit, all of the season's treatments with it are `over_limit`.
- A season is one orchard's crop. Its grower closes it after picking, and until then every treatment counts, however old it is.
- Staff needn't approve a voiding or a closing, though both give applications back. They can see both afterward.
- A season can be closed from the day after its last picking, which can't be before its harvest date, or before an unvoided picking that was recorded while that season was open. That refusal, `picked_later`, comes after all the others. Its first closing carries its buyers on to the next.
- Reopening a season brings back its buyers and harvest date, and buyers that are changed then belong to it alone. Closing it again brings back the following season's buyers, even one who has since been dropped, but takes the harvest date from the request. A season that was reopened before the service kept those buyers closes as if for the first time.
- If one season was already reopened before the service kept the plan as closed, and another is reopened now, the orchard is judged as closed by the plan from just before this reopening, until this season is closed again.
- A closed season's treatments no longer count toward a limit or shut fruit out, except for that season's own pickings, but their waiting times still run. A ban is a rule, so its own wait runs, and not the 30 days for a spray with no rule.
- A picking is recorded even if nobody would take it, or it's before the harvest date. It's judged as an orchard is, by the current edition, on the treatments dated on or before its day and in the season that now holds that day. Intended buyers and the harvest date don't matter.
- A picking that's recorded in a reopened season belongs to that season, and so can hold it open (`picked_later`), even if it's the next season's fruit.
- A picking can be voided, even in a closed season, until any of it has been shipped or written off. It then has no bins left, buyers or refusals. One that has all been shipped or written off still shows who would take it.
- A shipment is refused first for its buyer, then for too few bins, and then for being one too many. A grower who tries to ship or write off gets 403 for their own picking and 404 for another's.
- A shipment is recalled just while its buyer wouldn't take the picking under the buyers and limits of the shipment's own edition, going by the current edition's products and today's treatments and seasons. So reopening a season can recall one, and so can correcting or listing a product, but new limits can't. Nor can they lift a recall. A recall gives no bins back, and sends no notice.
- Pickings and shipments are listed newest first. Recalls are listed by orchard, picking and shipment, each oldest first.
- A preview lists every orchard with an intended market that isn't open, before or after, even if its harvest date has passed, and every orchard with a picking that loses a buyer. A line has all of its orchard's intended markets and other buyers, whatever earned it. The three totals of orchards count only the orchards that the revision makes worse, and an orchard can count in several. Each page's totals count that page and all before it.
- A revision strands an orchard if some listed buyer, intended or not, would take its fruit under the current edition, at once or after a wait, and none would under the new one.
- A picking with bins left loses each buyer who would take it under the current edition but not the new one, and is stranded if it loses one and then has none. The two totals of bins add up those pickings' bins left, so stranded bins count in both.
- A preview is stale, and its release refused, just when one of these differs from what its pages showed: the draft, the edition's number, which orchards' markets are marked `shut_out` and which `delayed`, a delayed market's new `earliest_harvest`, which pickings lose which buyers, or which orchards or pickings are stranded. Each of a reopened orchard's two ways is compared separately, so reopening or closing a season of an orchard that the draft harms makes it stale too. Numbers of bins don't count, and nor does the order of an orchard's buyers or of a buyer's limits.
- A preview's page, a page of recalls or a release may take up to five minutes. If a record is saved during a release, other writes wait while it checks the preview again, which is about a second for a million treatments.
- A listing may take up to five minutes too, and other writes wait while it looks for harm. With the largest rulebook, that's about a second if 400 orchards that are meant for every buyer have had the product.
- A notice lists each change to a product's allowance, to an ingredient's strictest limit, to the ingredients of a product that counts toward one of those limits, and to the fruit's standing with an intended buyer. That includes a change to objections beyond the 20 that are shown.
- Being stranded, or a picking's losing a buyer, earns a notice even if nothing else changed. Any other change in which other buyers would take the fruit on the trees, a new name, or a new product with no rule shows in the guide without one. Notices from before stranding was reported show `stranded` as false, those from before pickings were recorded list none, and those from before `as_closed` show it as null.
- Growers fetch their notices from the service, which sends no mail.
- Notices are written after a release, one orchard at a time, from its records at that time, so one can differ from the preview. That usually takes seconds, but with the largest rulebook an orchard that's meant for every buyer takes about 0.4 s, and other writes wait for it. With 1,000 pickings and 10,000 treatments too, it takes about a second, or five if those have 8,000 different ingredients. A reopened orchard takes twice as long.
- An invitation lasts a week, and works only while whoever made it is a manager. Anyone who is invited or reset is a grower until they have accepted and been given another role.
- Someone who forgets their password gets a new invitation code from a manager. So a manager could use that code and act as the grower, who would find that their password no longer works. That is the one way round rule 7.
- A name whose code hasn't been used can be invited again, which ends that code. If its account has orchards, only a reset gives it a new one.
- Managers can't change their own role, or disable or reset themselves.
- There may be 1,000 products of 8 ingredients each, 100 buyers of 1,000 limits each, 1,000 orchards for a grower, 10,000 treatments, 1,000 pickings and 200 closed seasons for an orchard, and 100 shipments for a picking. Voided records count toward those. A limit's two numbers go up to 999.
