# Notes

## Open questions
The spec leaves these open. Each says what the service does today.
- **Are limits set on products or on active ingredients?** On ingredients, as a number of applications in a season and a number of days to wait. Doses and residue levels aren't modeled.
- **Does a buyer who says nothing about an ingredient allow it?** No. Every intended buyer needs a rule for every ingredient of a product, and fruit that has had such an ingredient is shut out of that buyer's market.
- **What is a season?** One orchard's crop. Its grower closes it after picking, and until then every treatment counts, however old it is.
- **Do two products in one tank count once or twice toward an ingredient that they share?** Twice. Each recorded treatment is one application.
- **Does a new edition apply to treatments that were already made?** Yes, from the moment of its release. That is how a revision can shut an orchard out.
- **How do growers receive notices?** They fetch them from the service, which sends no mail.

## Rules that must always hold
1. My guide always uses the strictest limit among my orchard's intended buyers.
2. Products that share an active ingredient count together toward its seasonal limit.
3. A treatment with no rule on record is never shown to me as permitted.
4. If I spray as my guide permits, I lose none of my intended buyers and needn't pick later.
5. No edition is released until a manager has been shown which fruit it would delay or shut out, and a released edition never changes.
6. When an edition changes my guide or my markets, I get one notice of it for that orchard.
7. No other grower sees my records, nobody else changes them, and no treatment is ever erased.
