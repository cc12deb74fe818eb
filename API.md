# The HTTP API

README.md explains the terms, and has an example. Requests and replies are JSON. Send the `token` from `POST /login` in the header `Authorization: Bearer …`.

## Routes

A technician may also do what a grower may, and a manager what a technician may. Staff can read every orchard, and ship or write off its pickings, but only its grower can change one.

| Who | Route | Body |
|-|-|-|
| Anyone | `POST /accept` | An invitation's `code`, and a `password` |
| | `POST /login` | `name`, `password` |
| | `GET /healthz` | |
| Grower | `POST /logout` | |
| | `POST /password` | `old_password`, `new_password` |
| | `GET`, `POST /orchards` and `GET`, `PUT /orchards/:id` | `name`, `buyers`, `harvest_date` |
| | `GET`, `POST /orchards/:id/treatments` | `product`, `applied_on` |
| | `POST /orchards/:id/treatments/:treatment_id/void` | `reason` |
| | `GET`, `POST /orchards/:id/pickings` and `GET …/pickings/:picking_id` | `picked_on`, `bins` |
| | `POST …/pickings/:picking_id/void` | `reason` |
| | `GET …/pickings/:picking_id/shipments`, `/recalls` | |
| | `POST /orchards/:id/seasons` closes a season | `last_picked`, `next_harvest_date` |
| | `DELETE /orchards/:id/seasons/:last_picked` reopens the latest | |
| | `GET /orchards/:id/guide`, `/notices`, `/editions`, `/editions/:number` | |
| Technician | `PUT`, `DELETE /draft/products/:product` | `name`, `ingredients` |
| | `PUT`, `DELETE /draft/buyers/:buyer` | `name`, and all of its `limits` |
| | `POST …/pickings/:picking_id/shipments` | `buyer`, `bins` |
| | `POST …/pickings/:picking_id/write-off` | `reason` |
| | `GET /draft`, `/draft/preview`, `/editions/:number/notices` | |
| Manager | `POST /editions` | The preview's `fingerprint`, and an optional `note` |
| | `POST /editions/products` lists a new product | `product`, `name`, `ingredients`, and an optional `note` |
| | `GET`, `POST /people` | `name` |
| | `PUT /people/:id` | `role`, `disabled` |
| | `POST /people/:id/reset`, for a forgotten password | |

## Lists and errors

A list is `{"items": […], "next": …}`. Pass `next` as `?from=`, and a `limit` of up to 200.

An error is `{"error": code, "message": …}`. These are some of the codes that come with a 409.

| Code | Meaning |
|-|-|
| `stale_preview` | The draft or its harm has changed since the preview that a release quotes. |
| `already_listed` | A product can't be listed in one step, since the current edition has its code. |
| `needs_preview` | Listing it would delay some fruit, or cost stored fruit a buyer. |
| `buyer_refuses` | A shipment's buyer wouldn't take the picking now. |
| `not_enough_bins` | They would, but too few bins are left, or there are none to write off. |
| `shipped` | A picking can't be voided, since some of it has been shipped or written off. |
| `picked_later` | A season can't be closed, since it has a picking after `last_picked`. |
| `key_reused` | The `Idempotency-Key` has been used for a different request. |
| `taken` | A name can't be invited since it's in use, or someone can't be reset since they're disabled. |

## Statuses

| The status of | is one of |
|-|-|
| A product in a guide, today | `permitted`, `picked_today`, `no_rule`, `none_left`, `too_late` |
| A recorded treatment | `permitted`, `no_rule`, `over_limit`, `too_late`, `earlier_season`, `voided` |
| An orchard with a buyer | `open`, `pick_later` with the `earliest_harvest`, `shut_out` with up to 20 `objections`, and `has_more` if there are others |
| A revision's `effect` on that | `shut_out`, `delayed`, `eased`, `unchanged` |

## Pickings and shipments

A picking shows its `bins_left`, and the `buyers` who would take it. Except in a list, it also has `refusals`, with each other listed `buyer` and their `objections`, as in a market. Where an orchard would be `pick_later`, the one objection is `picked_too_soon`, with the `earliest_harvest`.

A picking that has been written off shows `written_off`, with `bins`, `reason`, `at` and `by`. It behaves as one that has all been shipped.

A shipment shows its `orchard`, `picking`, `edition`, `shipped_at`, `shipped_by` and `recall`. `GET /recalls` lists those whose `recall` is true: all of them for staff, and their own for a grower.

## Previews and notices

A preview has a line in `orchards` for each orchard that needs one, and five totals: `orchards_shut_out`, `orchards_delayed`, `orchards_stranded`, `bins_losing_buyers` and `bins_stranded`.

Like a list, it has `next` and takes `from`, but it has no `limit`. It needs a second page only once its lines pass 8 MiB. Each page's totals then count that page and all before it, and `fingerprint` is null until the last.

A notice's `changes` has the lists `products`, `strictest_limits`, `corrected_ingredients` and `markets`, whose lines each have a `before` and an `after`, and `other_buyers`.

Both a preview's line and a notice's `changes` have `stranded`, which is about the fruit on the trees. For stored fruit they have `pickings`, which lists each that loses a buyer, with `picking`, `bins_left`, `lost_buyers` and `stranded`.

A line and a notice are about the orchard as it stands, and each also has `as_closed`. That holds the line (with no `as_closed` of its own), or the `changes`, that a reopened orchard would get as closed, and is otherwise null.
