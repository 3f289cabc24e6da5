# Salt Through the Ponds

An HTTP service on Postgres that traces water and salt separately through a gas field's ponds and treatment plants. Operators record pumping, hauls of salt, rain, levels and samples, however late. Environmental staff see where the salt lies, what can't be explained, which ponds leak, and an hour-by-hour pumping plan for a rain forecast.

## Running it

It needs an empty database on Postgres 14 or later. It listens on HOST and PORT, which are 127.0.0.1 and 8080 unless you set them.

    stet build
    export ADMIN_TOKEN=$(openssl rand -hex 16)
    DATABASE_URL=postgres://salt@127.0.0.1/salt tmp/main &

This sets up a small field, finds a loss, and plans for 300 mm of rain in two days:

```sh
api() { curl -s "127.0.0.1:${PORT:-8080}$1" -H "Authorization: Bearer $ADMIN_TOKEN" ${2:+--json} ${2:+"$2"}; echo; }

for name in Feed Clean Brine; do
  api /ponds '{"name": "'$name'", "surface_m2": 10000, "catchment_m2": 12000,
    "storage": [{"level_m": 1, "volume_kl": 8000}, {"level_m": 4, "volume_kl": 38000}]}'
done
api /outlets '{"name": "Farm", "salinity_limit_mg_l": 650}'
api /pipes '{"name": "To the farm", "pond_id": 2, "outlet_id": 1, "kl_per_hour": 150}'
api /plants '{"name": "Osmosis", "feed_pond_id": 1, "clean_pond_id": 2, "brine_pond_id": 3,
  "kl_per_hour": 200, "recovery_percent": 80, "rejection_percent": 98}'

api /records '{"kind": "opening", "pond_id": 2, "level_m": 3.5, "salinity_mg_l": 90}'
api /records '{"kind": "opening", "pond_id": 3, "level_m": 0, "salinity_mg_l": 0}'
api /records '{"kind": "inflow", "pond_id": 1, "volume_kl": 38000, "salinity_mg_l": 4500}'
api /records '{"kind": "treatment", "plant_id": 1, "feed_kl": 1000, "clean_kl": 800}'
api /records '{"kind": "level", "pond_id": 1, "level_m": 3.88}'
api /records '{"kind": "sample", "pond_id": 1, "salinity_mg_l": 4500}'

api /balance
api /losses    # Feed has lost 200 kL, and 900 kg of salt.
api /plan '{"rain_mm": 300, "hours": 48, "wells": [{"pond_id": 1, "kl_per_hour": 50, "salinity_mg_l": 4500}]}'
```

To upgrade, stop the old copies and start the new build on the same database. If the arithmetic has changed, it replays every record before it listens, which takes about 20 s for a million at 200 ponds. If it's stopped, the next start goes on from there. The old build then won't start.

## Routes

Every route but `GET /healthz` needs a bearer token. The roles are `environmental`, `operator` and `admin`, and each may do all that those before it may.

| Role | Route | |
|-|-|-|
| environmental | `GET /balance?at=` | Where the water and salt lie, now or at a past time. Opening + wells + rain = held + released + unexplained + evaporated. An outlet's `unsampled_kl` left a pond that needed a sample, so its `salt_kg` may be too low. Its `hauled_kg` is how much of that salt came by hauls. |
| | `GET /losses?from=&to=` | Each pond's net unexplained loss, most salt first. A gain is negative. |
| | `GET /leaks?from=&to=` | Every pond, leaking ones first, with its loss set against the error in its measurements. |
| | `GET /records?pond_id=&from=&to=&limit=&after=` | The records in order, with what each did to its ponds. Pass a page's `next` as `after`. |
| | `POST /plan` | The pumps' `runs` for `rain_mm` that falls in `hours`, with optional `wells`. If `leaves_room` is false, the ponds with a negative `room_kl` would still spill that much, in the rain or before it. Nothing is pumped into a pond that shows `needs_level`, until it has an opening or a level, and the plan treats it as needing a sample. Given a time `leaks_since`, nothing is pumped into a pond that's been `leaking` since then either. |
| | `GET /site` | The ponds, outlets, pipes and plants. |
| operator | `POST /records` | Adds a record. Send an `idempotency-key` header, so that a retry within a day isn't counted twice. |
| | `POST /records/:id/void` | Takes a record out of the books, given a `reason`. |
| admin | `POST /ponds`, `/outlets`, `/pipes`, `/plants` | Adds one, as above. A pipe has either `to_pond_id` or `outlet_id`. |
| | `PUT /ponds/:id`, and so on | Replaces one. A rate of 0 takes a pipe or a plant out of plans. |
| | `POST /accounts`, `POST /accounts/:id/token` | Adds an account, given a `name` and a `role`. A new token ends its last one. Account 1's token is ADMIN_TOKEN, and is changed only there. |

A plan spills as little as it can. Of plans that spill the same, it prefers the one that spoils the least irrigation water, and only then less pumping. It spoils a pond by pumping in water above the limit of an outlet that the pond feeds, and leaving it above that limit. NOTES.md says which ponds count. The search may still miss the best plan, most of all in a large connected field, so check where a plan's salty runs lead.

A pond may have an `accuracy`, which says how far off its measurements may be. Its figures are whole numbers from 0 to 100, and those left out are `level_mm` 10, `meter_percent` 2, `rain_percent` 10, `evaporation_percent` 20 and `sample_percent` 5.

`/leaks` judges a pond's `water` between two levels, and its `salt` between two samples taken with no crust. An opening counts as both, and either is left out if it lacks two readings. Each shows that span's `from` and `to`, the net unexplained loss, the tolerance that the pond's accuracy allows, and a `verdict` of `loss`, `gain` or `within`. Water also shows `mm_per_day`. Salt's verdict is `unknown` if water that needed a sample was pumped in. A pond is `leaking` if either verdict is `loss`. NOTES.md has the exact rules.

`within` doesn't rule out a small leak. It only says that the measurements can't tell it from their own error. A nearly dry pond may show a false `gain`, since its gauge can show water that isn't there, and the books then evaporate it. Salt's tolerance is an estimate, so a sound pond can exceed it. It goes by the pond's own accuracy, for example, even for salt that was measured in another.

A record has a `kind`, an optional `note`, and an RFC 3339 time `at`, which is now if it's left out.

| Kind | Fields |
|-|-|
| `opening`: all that a pond held at that time, whatever is dated before it | `pond_id`, `level_m`, `salinity_mg_l` |
| `inflow`: from the wells | `pond_id`, `volume_kl`, `salinity_mg_l` |
| `rain` | `pond_id`, `rain_mm` |
| `evaporation`: the rate from then on, which starts at 0 | `pond_id`, `mm_per_day` |
| `transfer` | `pond_id`, `to_pond_id`, `volume_kl` |
| `treatment` | `plant_id`, `feed_kl`, `clean_kl` |
| `release` | `pond_id`, `outlet_id`, `volume_kl` |
| `haul`: solid salt from the floor, in whole kilograms up to 100,000,000 | `pond_id`, `outlet_id`, `salt_kg` |
| `level` | `pond_id`, `level_m` |
| `sample` | `pond_id`, `salinity_mg_l` |

A sample can't tell how much salt is on a pond's floor, so while the books have any solid there, it changes no water or salt, then or later. It only clears `needs_sample`, and the pond needs one again once the crust is gone. Salt that leaks from a crusted pond isn't found until the crust has dissolved and the pond is sampled.

A sample of a pond that the books have with neither water nor salt adds no salt, however salty it is, so it leaves the pond needing a sample.

A haul leaves the pond's water and dissolved salt alone, and its outlet gets the whole weight. If that's more than the books have on the floor, the rest is the pond's unexplained gain.

A pond also needs a sample if a level or a meter finds over a tenth more water than the books can account for. Water that went missing before a haul accounts for none that turns up after it. Each record is judged alone, so several small gains call for no sample, however much they add up to. Their water is booked as being as salty as the pond, and may be planned for irrigation.

## How sure it is

**Proved of the books,** for every input. src/tally.stet has the rules for one pond.
- Each pond evaporates at its own rate. That never changes its salt, and never adds water.
- After any event, the salt that came in equals the salt in the ponds, plus what was released or hauled, plus what's unexplained, to the milligram. Water balances to the litre, counting what evaporated.
- An accepted record is turned into an event for the ponds that it names, by the figures of that pond or plant. An event changes no other pond.
- Rain adds its water and no salt, and the wells add their water and their salt, both to their own pond and to the totals.
- Pumped water takes its share of the pond's dissolved salt to the pond or the outlet that it's sent to. A plant's clean pond gets what `rejection_percent` lets through, and its brine pond the rest.
- A haul changes no pond's water, dissolved salt or salinity, and is never a loss. Its outlet gets the whole weight, and what the floor lacks of that is the pond's gain. An outlet's hauled salt grows by just its hauls, and is never more than its salt.
- An outlet's unsampled water grows by just the releases whose water needs a sample, and is never more than its water.
- A level sets its pond's water. A sample of a pond with no solid sets the salt in the water that the books have there. The differences are that pond's unexplained loss or gain.
- A pond needs a sample if one level or meter finds over a tenth more water than the books can account for, counting any that went missing since its last haul above 0 kg. The need travels with pumped water, including that record's own.
- A pond needs a level until its own opening or level, and no other record changes that.
- Straight after its opening, a pond holds just the opening's water and salt, and doesn't need a sample. What the books didn't have yet counts under `opening`, and what the opening lacks is that pond's loss.
- A sample of a pond that has any solid changes nothing in the books but when that pond needs a sample. Once that solid is gone, the pond needs a sample until its next sample or opening.
- After a sample of a pond with no water, the pond is crusted or needs a sample, until its next sample or opening.
- Whether a pond needs a sample makes no difference to what a record or evaporation does to its water and salt.
- Repeating a sample or a level, with no record or evaporation in between, finds no further loss or gain.

**Proved of a pond's water, between two given readings** (src/soundness.stet).
- A pond that loses and gains nothing unrecorded is `within`, whatever its surface, if all of these hold:
  - Both levels are within `level_mm` of the truth, and its meters and rain are within their accuracy.
  - Today's storage table is right, and both levels were entered by it.
  - What the books evaporated, from each record to the next, is within `evaporation_percent` of the truth. An accurate rate isn't enough for that, since the books evaporate only the water that they hold.
- However little such a pond holds, its verdict is never `loss` if its meters, rain and rate of evaporation are within their accuracy, and every level's volume, once rounded down to a litre, is within the gauge's error of the truth.
- The gauge's error is the larger of `level_mm` over the surface and at the table's widest step, rounded up to a litre.
- The tolerance is just the sum that NOTES.md gives, of the logged flows and the count of levels after which the pond was dry, and the verdict is `loss` exactly when the loss is beyond it.

**Proved of the runs that `POST /plan` returns,** for any site, books and forecast. The proof follows them through the books an hour at a time: first the overflow and the evaporation, then the wells, then each pump in turn (src/safety.stet).
- Each run is of one of the site's pipes or plants, and ends before the rain. No pump moves more than its rate, or more than its pond holds.
- A pond that's pumped into still has room for the rain and the wells' water. No pond spills because of the plan, or spills more.
- No pipe or plant runs if it leads to a pond that needs a level, and `needs_level` shows just those ponds.
- No pipe or plant runs if it leads to a pond that the plan shows as `leaking`.
- No outlet is sent water above its own limit. Water that needs a sample, or comes to need one during the plan, only goes to an outlet that takes anything. So does the water of a pond that needs a level. No run shows a salinity above its outlet's limit.
- Each pond's `room_kl` is what those runs leave it, or minus all that it would spill, in whichever hour. If `leaves_room` is true, none is negative.

A plan is only proved safe by the books, which can have a pond as fresher than it is, with no call for a sample. That can happen after several small gains, for example.

The proofs don't say that a record is accepted, that a plan is found or pumps anything, or that it chooses its ponds well.

The proofs start from the site and the books once they're loaded, and end before a reply is written as JSON.

**Only tested:**
- That a limit also holds at every moment within an hour, when pumps run side by side and water evaporates as it flows, that water which needs a sample doesn't reach an outlet by crossing several ponds within one, and that a run's `salinity_mg_l` isn't too low. src/mixing.stet works that out in floats, and can only hold pumps back. Plans for thousands of fields, with evaporation, crusts that may have been sampled, dry, overflowing, unsampled, ungauged and leaking ponds and varied forecasts, are run a minute at a time on a separate model.
- That a plan makes enough room where it can, and its total `spill_kl`. Where one pond drains through another, plans are compared with ones worked out by hand. The search may still miss a plan that exists.
- Which ponds a plan spoils, and which it spares. Where one pond can drain into several, plans are compared with the best of every choice of ponds to spoil.
- That groups of ponds which nothing joins spill the same together as apart, and that pipes to a farm which can't take a pond's water add no spill. If the pond might have been diluted in time, such a pipe can still lead the search to another plan.
- Which readings a period's spans run between, that a span's count of levels after which the pond was dry leaves out just its first, all of salt's verdict, including what hauls add to its tolerance, and so which ponds are `leaking`, in a plan too. Reports on thousands of histories are compared with a slow model's. That, and examples, also check that the logged flows are no more than the records say.
- That accuracy changes nothing in the balance or the losses, and `mm_per_day`.
- That a whole history gives the same amounts with and without its samples of crusted ponds.
- Loading the site, and saving and replaying records, including their order within a moment, late ones, voids, retries, crashes, upgrades and operators who work at once.
- The replies of the other routes, including `/balance`, `/losses` and `/leaks`, and who may call what.

**Checked as it runs:** the database refuses to delete a record, or to change one except by voiding it.

A leak report takes longer if ponds dry out after their last level before its period: about 0.2 s if all 200 do.

A late record takes longer the more records follow it, and others wait for it. With 200 ponds that's about 2 s for 100,000, and one that takes over 30 s is rolled back.
