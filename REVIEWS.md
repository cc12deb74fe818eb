# Reviews

## 2027-01-09, after "List a new product in one step"

I read the code, and tried the built server:
- 60 random runs of 400 steps, against a model written for this review. They covered releases, listings, seasons, pickings, shipments, recalls, short pages, strangers and kills.
- Shipments and listings at once, repeats with an idempotency key, kills while notices were being written, two servers on one folder, a linked folder and a journal cut short.
- Odd codes, names, dates, numbers and cursors, a time zone that's a day behind, and restarts after the first manager was demoted, disabled or reset.
- The largest rulebook with 10,000 treatments and 100 listings, and a release that costs 50,000 pickings 100 buyers each.

I found one bug. Below, edition 1 has Cuprox (copper), Nordic allows 2 applications with a wait of 7 days, and Pacific allows 4 with 21.

### Bug: while a season is reopened, an edition can harm the next season's fruit unseen

Each case has a grower reopen last season, as they must to add a late record, and close it again just as before. An edition comes out in between.

**Fruit on the trees.**
1. East is meant for Nordic, with harvest on 2026-06-01. Its grower closes that season (`last_picked` 2026-06-10, `next_harvest_date` 2027-06-01), changes the buyers to Pacific, and records Cuprox on 2026-12-01. Pacific is `open`.
2. The grower sends `DELETE /orchards/:id/seasons/2026-06-10`.
3. A manager drafts a ban on copper for Pacific, previews it and releases it.
4. The grower closes the season again, with the same dates.

The right answer is that the manager is shown that East would be shut out of Pacific, or can't release yet, and that the grower gets a notice. Rules 5 and 6 say so, and the plan and the spray were on record throughout. Without steps 2 and 4, `orchards_shut_out` is 1 and the notice comes.

The program gave a preview with all five totals 0, and East's line had only Nordic, `unchanged`. The release was 201. After step 4 East was `shut_out` of Pacific, its only intended buyer, and `GET /notices` was empty.

**Stored fruit.** East is meant for Nordic, and had Cuprox on 2026-02-01 and 2026-03-01. Its season is closed on 2026-06-10 (next harvest 2026-12-20). It then has Cuprox on 2026-12-01, and 40 bins are picked on 2026-12-20, which only Nordic would take. While the season is reopened, a release makes Nordic's wait 30 days.

The preview should have `bins_losing_buyers` and `bins_stranded` 40, and the notice should list the picking, as both do with no reopening. The program gave 0 for both, and a notice with no `pickings`. After the closing, nobody would take the 40 bins.

**A listing.** East had the unlisted `kopra` on 2026-12-18, and its season is closed on 2026-12-19. Both buyers would take its 40 bins of 2026-12-20, so listing Kopra (copper) is 409 `needs_preview`.

The same listing should be refused while the season is reopened, since it strands the same bins. It was 201, the notice had no `pickings`, and after the closing nobody would take them.

### For the owner to decide

The program does each of these as NOTES.md or README.md says, but each could hurt someone.

1. **Should a corrected product flag the shipments that went under the wrong entry?** Kopra is listed with copper alone, and all 40 bins go to Nordic. The next edition adds zinc to Kopra, for which Nordic has no rule. The picking now has no buyers, but the preview doesn't mention it and `GET /recalls` is empty. A one-step listing makes such a slip easier.
2. **Should a closing clear an unlisted spray at once?** East has the unlisted `brew` on 2026-12-18, and its season is closed on 2026-12-19. Fruit picked on 2026-12-20 ships to Nordic, two days after a spray that nobody has a rule for.
3. **Should staff see that a closing was moved?** Take the same spray and picking in an open season, after one that closed on 2026-06-10. Shipping is 409 `buyer_refuses`, and closing on 2026-12-19 is 409 `picked_later`. But the grower can reopen the earlier season and close that on 2026-12-19, and the shipment is then 201. You accepted closings without approval, since staff can see them afterward, but the orchard shows neither the old date nor when it changed.
4. **Should a recall be announced, or leave a trace?** A late treatment recalled a shipment, with no notice. The grower voided the treatment, and the recall was gone. Staff who didn't read `GET /recalls` in between can't tell that there was one.
5. **Should a guide warn about today's picking?** After a picking today, the guide showed Cuprox as `permitted`, and so did the recorded treatment. The picking then had no buyers, and its shipment was recalled. Only README.md warns of this.
6. **Should a guide warn about a tank mix?** With one application of copper left, it shows both Cuprox and Kopra as `permitted`. Spraying both shuts the fruit out of Nordic.
7. **Should fruit with no intended buyers be protected from a listing?** With `brew` as in 2, no intended buyers and the next harvest on 2026-12-21, listing it with copper is 201. Both buyers go from `open` to `pick_later`.
8. **Should a manager be able to act as a grower?** One reset a grower's password, used the code, and recorded a treatment as that grower.

I also saw the two cases that you already have: `needs_preview`, which is open in NOTES.md, and a shipped picking that holds a reopened season open, which you settled.

Every edition stays in memory whole, even one that only lists a product. With the largest rulebook, 100 listings took the server from 66 MB to 1.4 GB.
