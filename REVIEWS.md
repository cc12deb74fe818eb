# Reviews

## 2027-01-09, after "List a new product in one step"

I read the code, and tried the built server:
- 60 random runs of 400 steps, against a model written for this review. They covered releases, listings, seasons, pickings, shipments, recalls, short pages, strangers and kills.
- Shipments and listings at once, repeats with an idempotency key, kills while notices were being written, two servers on one folder, a linked folder and a journal cut short.
- Odd codes, names, dates, numbers and cursors, a time zone that's a day behind, and restarts after the first manager was demoted, disabled or reset.
- The largest rulebook with 10,000 treatments and 100 listings, and a release that costs 50,000 pickings 100 buyers each.

I found one bug. Below, edition 1 has Cuprox (copper), Nordic allows 2 applications with a wait of 7 days, and Pacific allows 4 with 21.

### Bug: while a season is reopened, an edition can harm the next season's fruit unseen

Each case has a grower reopen last season, as they must to add a late record, and close it again just as before. An edition comes out in between.

**Fruit on the trees.**
1. East is meant for Nordic, with harvest on 2026-06-01. Its grower closes that season (`last_picked` 2026-06-10, `next_harvest_date` 2027-06-01), changes the buyers to Pacific, and records Cuprox on 2026-12-01. Pacific is `open`.
2. The grower sends `DELETE /orchards/:id/seasons/2026-06-10`.
3. A manager drafts a ban on copper for Pacific, previews it and releases it.
4. The grower closes the season again, with the same dates.

The right answer is that the manager is shown that East would be shut out of Pacific, or can't release yet, and that the grower gets a notice. Rules 5 and 6 say so, and the plan and the spray were on record throughout. Without steps 2 and 4, `orchards_shut_out` is 1 and the notice comes.

The program gave a preview with all five totals 0, and East's line had only Nordic, `unchanged`. The release was 201. After step 4 East was `shut_out` of Pacific, its only intended buyer, and `GET /notices` was empty.

**Stored fruit.** East is meant for Nordic, and had Cuprox on 2026-02-01 and 2026-03-01. Its season is closed on 2026-06-10 (next harvest 2026-12-20). It then has Cuprox on 2026-12-01, and 40 bins are picked on 2026-12-20, which only Nordic would take. While the season is reopened, a release makes Nordic's wait 30 days.

The preview should have `bins_losing_buyers` and `bins_stranded` 40, and the notice should list the picking, as both do with no reopening. The program gave 0 for both, and a notice with no `pickings`. After the closing, nobody would take the 40 bins.

**A listing.** East had the unlisted `kopra` on 2026-12-18, and its season is closed on 2026-12-19. Both buyers would take its 40 bins of 2026-12-20, so listing Kopra (copper) is 409 `needs_preview`.

The same listing should be refused while the season is reopened, since it strands the same bins. It was 201, the notice had no `pickings`, and after the closing nobody would take them.

### For the owner to decide

The program does each of these as NOTES.md or README.md says, but each could hurt someone.

1. **Should a corrected product flag the shipments that went under the wrong entry?** Kopra is listed with copper alone, and all 40 bins go to Nordic. The next edition adds zinc to Kopra, for which Nordic has no rule. The picking now has no buyers, but the preview doesn't mention it and `GET /recalls` is empty. A one-step listing makes such a slip easier.
2. **Should a closing clear an unlisted spray at once?** East has the unlisted `brew` on 2026-12-18, and its season is closed on 2026-12-19. Fruit picked on 2026-12-20 ships to Nordic, two days after a spray that nobody has a rule for.
3. **Should staff see that a closing was moved?** Take the same spray and picking in an open season, after one that closed on 2026-06-10. Shipping is 409 `buyer_refuses`, and closing on 2026-12-19 is 409 `picked_later`. But the grower can reopen the earlier season and close that on 2026-12-19, and the shipment is then 201. You accepted closings without approval, since staff can see them afterward, but the orchard shows neither the old date nor when it changed.
4. **Should a recall be announced, or leave a trace?** A late treatment recalled a shipment, with no notice. The grower voided the treatment, and the recall was gone. Staff who didn't read `GET /recalls` in between can't tell that there was one.
5. **Should a guide warn about today's picking?** After a picking today, the guide showed Cuprox as `permitted`, and so did the recorded treatment. The picking then had no buyers, and its shipment was recalled. Only README.md warns of this.
6. **Should a guide warn about a tank mix?** With one application of copper left, it shows both Cuprox and Kopra as `permitted`. Spraying both shuts the fruit out of Nordic.
7. **Should fruit with no intended buyers be protected from a listing?** With `brew` as in 2, no intended buyers and the next harvest on 2026-12-21, listing it with copper is 201. Both buyers go from `open` to `pick_later`.
8. **Should a manager be able to act as a grower?** One reset a grower's password, used the code, and recorded a treatment as that grower.

I also saw the two cases that you already have: `needs_preview`, which is open in NOTES.md, and a shipped picking that holds a reopened season open, which you settled.

Every edition stays in memory whole, even one that only lists a product. With the largest rulebook, 100 listings took the server from 66 MB to 1.4 GB.

## 2027-01-09, a second look at the same code

I read the code, and tried the built server where the review above didn't:
- Accounts: odd and look-alike names, a code used four times at once, namesakes, dismissed managers' codes, and repeats by someone who has been demoted.
- Data saved by three earlier releases, after a kill and after a clean stop, with invitations, idempotency keys and notices still pending.
- A preview of three pages, with a spray, a voiding, an edit, a listing or a restart between pages, and with a cursor that skips a page. Also each list with the other lists' cursors, and JSON that names a limit twice.
- Notices while memory was full or the journal couldn't grow, and a clean stop during the slowest one, for an orchard with 8,000 ingredients. All came, once each.
- Ten seasons of 1,500 orchards, with 375,000 treatments, 60,000 pickings and 42 editions.

I found no new bug. The one above is still open.

### For the owner to decide

The program does each of these as NOTES.md or a ticket says, but each could hurt someone. Edition 1 is as above.

1. **Should a preview show limits that were loosened?** A technician types Pacific's wait as 2 days instead of 21. East is meant for Pacific, with harvest on 2027-01-30, and had Cuprox on 2027-01-05. The preview has no lines and all totals 0, since it doesn't say what the draft changes. After the release, 40 bins picked on 2027-01-08 ship to Pacific. Putting 21 back shows nothing either, and recalls nothing.
2. **Should one technician's edit undo another's unseen?** One bans copper for Nordic. Another adds a zinc limit to the copy of Nordic that they read earlier, and gets 200. The ban is gone, and the preview has no lines, even with copper on an orchard that's meant for Nordic.
3. **Should there be a way to correct a picking that has been shipped?** East had Cuprox on 2026-12-01. Fruit picked on 2026-12-20 is recorded as 2026-12-22, and goes to Pacific. Voiding the picking is 409 `shipped`. Recording it again with the true date shows that Pacific wouldn't take it, but `GET /recalls` stays empty, and there are 40 more bins to ship.
4. **Should there be a way to correct a shipment?** One of 20 bins that's sent twice takes all 40, for good. An `Idempotency-Key` header prevents that, but README.md doesn't mention it.
5. **Should staff be able to write off bins that were culled or juiced?** If 37 of a picking's 40 bins are shipped, the other 3 count as stored fruit forever. Three such bins from 2021 gave a preview `bins_stranded` 3, and another three made a listing 409 `needs_preview`. With 3 left of each 100 over the ten seasons, one buyer's bans gave `bins_losing_buyers` 182,365, which would hide a real loss.
6. **Should undoing a mistaken closing forget the next season's buyers?** East is meant for Pacific. Its grower closes the season by mistake, reopens it, and changes the buyers to Nordic. After the real closing, East is meant for Pacific again, and its guide permits four copper sprays where Nordic allows two. Nothing shows those waiting buyers until the closing's reply.
7. **Who keeps an orchard's records once its grower has left?** With the grower disabled, a manager gets 403 for recording a spray that has come to light, and for voiding the picking. Its 40 bins can still be shipped.
8. **Can two crops be on the trees at once?** A spray counts toward just one season. East had Cuprox twice in October, and its season was closed on 2026-10-31. Its guide gives the next crop both of Nordic's applications, even if that fruit had already set.

`GET /recalls` gets slower every year, even when it's empty. For staff it took 0.2 s after the first of the ten seasons, and 16 s after the last.
