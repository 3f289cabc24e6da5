# Salt Through the Ponds

Coal seam gas wells bring up salty water, which is stored in ponds, cleaned by treatment plants and partly released for irrigation. This is an HTTP service, on Postgres, that traces the water and the salt through one such field.

Operators record pumping, rain, pond levels, laboratory samples and hauls of solid salt, however late. Environmental staff see where the salt lies, what can't be explained and which ponds leak. Before a storm, they get an hour-by-hour pumping plan that makes room for the rain.

## Words used here

- **The books** are the service's account of the water and the salt in each pond. It works them out from the records, in the order that things happened. A level sets a pond's water and a sample sets its salt, and any difference from what the books expected is an *unexplained* loss or gain.
- A **crust** is solid salt on a pond's floor. The books have one whenever a pond holds more salt than its water can dissolve, which is 400,000 mg/L. Pumping leaves it behind, more water dissolves it again, and a *haul* digs it out.
- A pond **needs a sample** when the books can't vouch for its salinity, as when a level finds far more water than they can account for. The need travels with pumped water, and a pond shows `needs_sample` until a sample or an opening ends it. No plan irrigates with such water.
- An **opening** is a record of all that a pond held when its accounts began. A pond **needs a level** until it has an opening or a level, since until then it may hold anything.
- An **outlet** is a place where water or salt leaves the field, such as a farm. Each has a salinity limit.

## Running it

You need Stet, Postgres 14 or later, and curl 7.82 or later for the example. These commands build the server, and start it on a development database:

    stet build
    export ADMIN_TOKEN=$(openssl rand -hex 16)
    kit/bin/with-database tmp/main &

To use a database of your own, create an empty one and set DATABASE_URL to its address first. The server listens on HOST and PORT, which are 127.0.0.1 and 8080 unless you set them.

This example needs a database that has no ponds yet. Run it in the same shell. It waits for the server, sets up three ponds and a plant, enters some records, and plans for 300 mm of rain in two days.

```sh
api() { curl -s "127.0.0.1:${PORT:-8080}$1" -H "Authorization: Bearer $ADMIN_TOKEN" ${2:+--json} ${2:+"$2"}; echo; }
curl -s --retry 60 --retry-delay 1 --retry-connrefused -o /dev/null "127.0.0.1:${PORT:-8080}/healthz"

for name in Feed Clean Brine; do
  api /ponds '{"name": "'$name'", "surface_m2": 10000, "catchment_m2": 12000,
    "storage": [{"level_m": 1, "volume_kl": 8000}, {"level_m": 4, "volume_kl": 38000}]}'
done
api /outlets '{"name": "Farm", "salinity_limit_mg_l": 650}'
api /pipes '{"name": "To the farm", "pond_id": 2, "outlet_id": 1, "kl_per_hour": 150}'
api /plants '{"name": "Osmosis", "feed_pond_id": 1, "clean_pond_id": 2, "brine_pond_id": 3,
  "kl_per_hour": 200, "recovery_percent": 80, "rejection_percent": 98}'

api /records '{"kind": "opening", "pond_id": 2, "level_m": 3.5, "salinity_mg_l": 90}'
api /records '{"kind": "opening", "pond_id": 3, "level_m": 0, "salinity_mg_l": 0}'
api /records '{"kind": "inflow", "pond_id": 1, "volume_kl": 38000, "salinity_mg_l": 4500}'
api /records '{"kind": "treatment", "plant_id": 1, "feed_kl": 1000, "clean_kl": 800}'
api /records '{"kind": "level", "pond_id": 1, "level_m": 3.88}'
api /records '{"kind": "sample", "pond_id": 1, "salinity_mg_l": 4500}'

api /balance
api /losses
api /plan '{"rain_mm": 300, "hours": 48, "wells": [{"pond_id": 1, "kl_per_hour": 50, "salinity_mg_l": 4500}]}'
```

Each call prints a line of JSON. The last three are the balance, the losses and the plan. The losses show that Feed has lost 200 kL of water and 900 kg of salt.

### Reading the plan

The plan's `runs` say what to pump. Each is one pipe or plant at a steady rate, and its hours count from the plan's `starts_at`, which is now.

| `name` | `start_hour` | `end_hour` | `kl_per_hour` | `volume_kl` | `salinity_mg_l` |
|-|-|-|-|-|-|
| Osmosis | 0 | 24 | 200 | 4800 | 4500 |
| To the farm | 0 | 21 | 150 | 3150 | 90 |
| To the farm | 21 | 22 | 90 | 90 | 90 |

So run the plant for the first 24 hours. Meanwhile, release clean water to the farm for 22 hours, and more slowly in the last. A run's salinity is the highest that the water it draws may reach.

The plan's `ponds` say how much room each pond will have once the rain has fallen. A negative figure is how much the pond would spill, in the rain or before it.

| `name` | `room_without_plan_kl` | `room_kl` |
|-|-|-|
| Feed | -4800 | 0 |
| Clean | 600 | 0 |
| Brine | 34200 | 33240 |

Feed would have spilled 4,800 kL, and with the plan it just fills. No pond spills, so `leaves_room` is true and `spill_kl` is 0. When `leaves_room` is false, the plan does what it safely can, and `spill_kl` is all that would still spill.

A plan is only advice, and isn't saved. Record the pumping as it's done.

## Routes

Every route but `GET /healthz` needs a bearer token. The roles are `environmental`, `operator` and `admin`, and each may do all that those before it may. NOTES.md has the exact rules behind these answers.

| Role | Route | What it does |
|-|-|-|
| environmental | `GET /balance?at=` | Shows where the water and salt lie, now or at a past time. Opening + wells + rain = held + released + unexplained + evaporated. An outlet's `unsampled_kl` left a pond that needed a sample, so its `salt_kg` may be too low. Its `hauled_kg` is how much of that salt came by hauls. |
| | `GET /losses?from=&to=` | Lists each pond's net unexplained loss, most salt first. A gain is negative. |
| | `GET /leaks?from=&to=` | Lists every pond, leaking ones first, with its loss set against the error in its measurements. |
| | `GET /records?pond_id=&from=&to=&limit=&after=` | Lists the records in order, with what each did to its ponds. Pass a page's `next` as `after`. |
| | `POST /plan` | Plans for `rain_mm` that falls once `hours` have passed. It may be given the `wells` that flow until then, and a time `leaks_since`. |
| | `GET /site` | Lists the ponds, outlets, pipes and plants. |
| operator | `POST /records` | Adds a record. Send an `idempotency-key` header, so that a retry within a day isn't counted twice. |
| | `POST /records/:id/void` | Takes a record out of the books, given a `reason`. |
| admin | `POST /ponds`, `/outlets`, `/pipes`, `/plants` | Adds one, as in the example. A pipe has either `to_pond_id` or `outlet_id`. |
| | `PUT /ponds/:id`, and so on | Replaces one. A rate of 0 takes a pipe or a plant out of plans. |
| | `POST /accounts`, `POST /accounts/:id/token` | Adds an account, given a `name` and a `role`, or gives it a new token, which ends its last one. Account 1's token is ADMIN_TOKEN, and is changed only there. |

### Records

A record has a `kind`, an optional `note`, and an RFC 3339 time `at`, which is now if it's left out.

| Kind | Fields |
|-|-|
| `opening`: all that a pond held at that time, whatever is dated before it | `pond_id`, `level_m`, `salinity_mg_l` |
| `inflow`: from the wells | `pond_id`, `volume_kl`, `salinity_mg_l` |
| `rain` | `pond_id`, `rain_mm` |
| `evaporation`: the rate from then on, which starts at 0 | `pond_id`, `mm_per_day` |
| `transfer` | `pond_id`, `to_pond_id`, `volume_kl` |
| `treatment` | `plant_id`, `feed_kl`, `clean_kl` |
| `release` | `pond_id`, `outlet_id`, `volume_kl` |
| `haul`: solid salt from the floor, in whole kilograms | `pond_id`, `outlet_id`, `salt_kg` |
| `level` | `pond_id`, `level_m` |
| `sample` | `pond_id`, `salinity_mg_l` |

A sample can't measure a crust. So a sample of a crusted pond changes no water or salt, and only clears `needs_sample` while the crust lasts.

A haul takes only solid salt, and its outlet gets the whole weight. If that's more than the books have on the floor, the rest is the pond's unexplained gain.

### Leaks

A pond may have an `accuracy`, which says how far off its measurements may be. Its figures are whole numbers from 0 to 100, and those left out are `level_mm` 10, `meter_percent` 2, `rain_percent` 10, `evaporation_percent` 20 and `sample_percent` 5.

`/leaks` judges a pond's `water` over a span between two levels, and its `salt` between two samples taken with no crust. An opening counts as both, and either part is left out if it lacks two readings. Each part shows its span's `from` and `to`, the net unexplained loss, the tolerance that the pond's accuracy allows, and a `verdict` of `loss`, `gain` or `within`. Water also shows `mm_per_day`. Salt's verdict is `unknown` if water that needed a sample was pumped in during the span. A pond is `leaking` if either verdict is `loss`.

### Plans

A plan looks for the least spill. After that, it tries not to spoil irrigation water with salty water, and only then to pump less.

It pumps nothing into a pond that needs a level, and shows that pond as `needs_level`. Given `leaks_since`, it also pumps nothing into a pond that's leaking over the period from then until now, and shows that pond as `leaking`.

## What is proved, and what is only tested

`stet prove` checks the proofs, which hold for every input, and `stet test --scripts` runs the tests. The proofs start from the site and the books once they're loaded, and end before a reply is written as JSON.

**SPEC.md's three rules are proved.**
1. Evaporation removes water and never removes salt.
2. All of the salt that came in is in a pond, in a recorded release or haul, or unexplained, to the milligram. Water balances to the litre, counting what evaporated.
3. No planned transfer overfills a pond, or sends an outlet water above its limit. A pond that's pumped into still has room for the rain and the wells, and no pond spills more because of the plan. This proof follows a plan through the books an hour at a time, with each pump in turn (src/safety.stet).

**These are proved too.**
- Evaporation and each accepted record do to a pond just what src/tally.stet says, by that pond's or plant's own figures. That includes when it needs a sample or a level. A record changes only the ponds and the outlet that it names, and a haul changes no pond's water or salinity.
- Repeating a sample or a level, with nothing in between, finds no further loss or gain. A sample of a crusted pond changes no amount, and nor does whether a pond needs a sample.
- After a sample of a crusted or an empty pond, that pond is crusted or needs a sample until its next sample or opening. Water that went missing before any salt was hauled vouches for none that turns up afterwards.
- A plan runs only the site's pumps, within their rates and their ponds' water, and ends before the rain. It fills no pond that needs a level or that it shows as leaking. Water that needs a sample only goes to an outlet that takes anything. Each pond's `room_kl` is what the runs leave it, and none is negative if `leaves_room` is true.
- Between two given readings, a pond that loses and gains nothing unrecorded never has the water verdict `loss`, if its measurements are within its accuracy. NOTES.md's rule on sound ponds gives the exact conditions, and src/soundness.stet has the proof. Water's tolerance is just the sum that NOTES.md gives, of the flows and the dry levels that were counted.

**These are only tested.**
- Limits also hold at every moment within an hour, when pumps run side by side. Water that needs a sample doesn't reach a farm by crossing several ponds within one, and a run's `salinity_mg_l` isn't too low. Plans for thousands of awkward fields are run a minute at a time on a separate model.
- A plan is found, makes room where it can, spoils as little as it can and adds up its `spill_kl`. Plans are compared with ones worked out by hand, and with the best of every choice of ponds to spoil. Groups of ponds that nothing joins spill the same together as apart, and pipes to a farm that can't take a pond's water add no spill.
- The leak report picks the right readings, counts the flows and the dry levels between them, and judges salt. So which ponds are `leaking` is only tested, in a plan too, and so is `mm_per_day`. Reports on thousands of histories are compared with a slow model's.
- A whole history gives the same amounts with and without its samples of crusted ponds. Accuracy changes nothing in the balance or the losses.
- Records that can be true are accepted, saved and replayed in order, despite late ones, voids, retries, crashes, upgrades and operators who work at once.
- The site is loaded as it was saved, the other routes reply as described, and each role may call only its own routes.

**One rule is checked as it runs.** The database refuses to delete a record, or to change one except by voiding it.

## Limits

**A plan is only safe by the books,** and they can have water as too fresh without calling for a sample. That water may be planned for irrigation. It can happen in these ways:
- Each record is judged alone, so several small gains call for no sample, however much they add up to.
- Missing water that comes back is taken to bring no salt, so it can bring a pond back under a limit.
- A salty sample casts no doubt on water that left the pond at or before the sample's moment.
- A recorded transfer from a pond that needs a level is trusted, though a plan wouldn't trust that water.

**A plan may not be the best one.**
- It goes by the volume spilled before its salt. So it may let brine spill to save a larger volume of fresher water.
- The search can miss the best plan, even in a small field, and more often in a large connected one. Even a pipe that goes unused can lead it to another plan. So check where a plan's salty runs lead.

**The leak report can be wrong either way.**
- A new survey of a pond, or a sample taken just before its level, can show a false leak.
- Salt's tolerance is an estimate, so a sound pond can exceed it. It goes by the pond's own accuracy, for example, even for salt that was measured in another.
- A nearly dry pond may show a false `gain`, since its gauge can show water that isn't there, and the books then evaporate it.
- `within` doesn't rule out a small leak. It only says that the measurements can't tell it from their own error.
- Lost salt can be hidden by a haul of older crust. An opening can't record a crust, so digging that out shows as a gain.
- Salt that leaks from a crusted pond isn't found until the crust has dissolved and the pond is sampled. A bad leak can itself look like a crust, since the books keep the salt of the water that went.
- Pumping in any water that needs a sample, even a litre, makes salt's verdict `unknown`, which hides a loss of salt too.

**Entering a record again can change the books.** A transfer that's voided and entered again goes last among its moment's pumping. If that water was pumped on at the same moment, void that record too, and enter both in order.

**Sizes are limited.**
- A field has up to 200 ponds, 200 outlets, 500 pipes and 50 plants. A forecast has up to 336 hours, 5,000 mm and 500 wells.
- A volume is at most 100,000,000 kL, a haul 100,000,000 kg and an area 2,000 hectares. A record that would take the books past 10,000 GL or a billion tonnes is refused.

**Some requests are slow.**
- A late record takes longer the more records follow it, and other records wait for it. With 200 ponds that's about 2 s for 100,000, and one that takes over 30 s is rolled back.
- A leak report takes longer if ponds dry out after their last level before its period. That's about 0.2 s if all 200 do.

## Upgrading

Stop the old copies, and start the new build on the same database. If the arithmetic has changed, it replays every record before it listens, which takes about 20 s for a million at 200 ponds. If it's stopped, the next start goes on from there. The old build then won't start.
