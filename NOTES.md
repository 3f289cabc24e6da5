# Notes

## Rules that must always hold
1. Evaporation removes water and never removes salt.
2. Every kilogram of salt that came in is in a pond, in a recorded outflow or shown as unexplained. So is every litre of water that hasn't evaporated.
3. No planned transfer overfills a pond, or takes the room that it needs for the forecast rain.
4. No planned transfer sends water above the salinity limit to irrigation.
5. A laboratory result that arrives late gives the same books as if it had been entered on time.
6. A record that was accepted is never lost, changed or counted twice. A wrong one is voided, and stays on file.
7. Straight after its opening, a pond holds just what the opening says, and doesn't need a sample.
8. Repeating a sample, with nothing in between, finds no further loss or gain.
9. A sample of a crusted pond changes no amount of water or salt in the books, then or later. They're the same as if it had never been taken. It does change which water needs a sample, and so `unsampled_kl`.
10. Water that needs a sample, or comes to need one during a plan, is only planned for an outlet that takes anything. In a plan, a pond that needs a level needs a sample, even if it has had one.
11. No plan pumps into a pond that has neither an opening nor a level.
12. An outlet's `unsampled_kl` is never more than its water.
13. If a pond loses and gains nothing unrecorded, its levels are each within `level_mm` of the truth, and its meters, rain and booked evaporation are within their accuracy, its water verdict is `within`, whatever its surface. Percentages are of the booked amounts, and the truth goes by today's storage table, which has to be the one that the levels were entered by.
14. Accuracy changes nothing in the balance or the losses.
15. No plan pumps into a pond that it shows as leaking.
16. A haul changes no pond's water or salinity at the moment that it happens.
17. A sample of an empty pond never makes its water fit for irrigation.
18. A sound pond whose levels, meters, rain and rate of evaporation are within its accuracy never has the water verdict `loss`, however little it holds. Here a level's error includes rounding its volume down to a litre.
19. Groups of ponds that no pipe or plant joins spill the same, whether they're planned together or apart.

## Other rules
### Records
- One service is one field, and everyone who is signed in sees all of it.
- A record says what happened, so it's accepted even if it overfills a pond, fills one that needs a level, breaks an outlet's limit or uses no known pipe. An overfull pond shows negative room. A spill is recorded as a release, to an outlet that has no pipe.
- A record is refused if its time isn't between 1970 and now, its level is above the storage table, or it's a pond's second opening.
- At one moment, openings come first, then inflows and rain, then pumping and hauls, then levels, then samples. Other ties go by the order of entry.
- A record is turned into volumes by the site as it stands when it's entered. Changing a pond or a plant later doesn't alter it.
- A period includes `from` and leaves out `to`.

### The books
- A pond is well mixed. Rain brings no salt. Evaporation is from the whole surface, whatever the level.
- An operator sets each pond's rate of evaporation, which runs until the next one is set. It goes by the pond's surface when it was entered, so it has to be set again if that changes.
- Salinity is total dissolved solids, shown rounded up. Salt beyond 400,000 mg/L is a solid, which pumping leaves alone, and which dissolves again when water comes.
- Records from before an opening count as usual until then. The opening is compared with the books, water and salt each apart: what it has more of counts under `opening`, and what it has less of is that pond's unexplained loss.
- A level sets a pond's water, and a sample sets its salt. The differences are unexplained. So is pumping more than the books hold.
- A low level shows only the water as lost. Its salt stays on the books until a sample shows that it's gone.
- A haul takes only solid salt, and its outlet gets the whole weight, whatever its limit. What the books' floor lacks of that weight is the pond's unexplained gain, and calls for no sample. An opening can't record a crust, so digging out an older one shows as a gain, which can hide a loss of salt in the same span.
- A pond is crusted while the books have any solid salt in it. A sample of it is still accepted and listed, and clears `needs_sample` while the crust lasts.
- If a pond's last sample was taken while it was crusted, it needs a sample again from the moment that its crust has dissolved or been hauled away, even if a new one forms. An opening ends that, as does a sample with no crust.
- A sample of a pond that the books have with neither water nor salt leaves it needing a sample, even if it didn't before. It still counts as its last sample, and as a reading of its salt.
- Unexplained extra water is as salty as the pond, except where it makes up for water that went missing since the last sample or the opening. A sample of a crusted pond doesn't count as its last sample.
- A level, or pumping more than the books hold, may find more than the pond held just before plus its missing water. If the extra is more than a tenth of that total, the pond needs a sample. Exactly a tenth doesn't call for one. Only water that went missing since the pond's last haul above 0 kg counts here, though the rest still comes back without salt.
- `needs_sample` travels with pumped water, including that of the record that raised it. A pond shows it until it's sampled or opened, and plans treat the pond as saturated.
- An outlet's `unsampled_kl` is how much of its water, up to the balance's time, left a pond that needed a sample. Late records and voids correct it, but a sample from after the release doesn't.

### Leaks
- Today's accuracy, surface and storage table apply to every period. Replacing a pond without an `accuracy` gives it the defaults again.
- Water's readings are levels, and salt's are samples taken with no crust. An opening is both.
- A span ends at the period's last reading. It starts at the opening if the period includes that, or else at the last reading before the period, or else at the first in it. It covers what follows its first reading in the books' order, up to and including its last. The two have to be at different times.
- The gauge's error is the larger of `level_mm` over the pond's surface and `level_mm` at the widest step of its storage table, rounded up to a litre. The widest step has the most volume to a millimetre, and the one from the floor counts. `mm_per_day` goes by the surface alone.
- Water's tolerance is twice the gauge's error, plus `meter_percent` of all inflows, transfers, treatments and releases, in or out, plus `rain_percent` of the rain and `evaporation_percent` of what the books evaporated. A plant's brine counts as its feed plus its clean water. A haul adds nothing. The sum is rounded up to a litre.
- Water's tolerance has the gauge's error once more for each level between the span's two ends, if the books have the pond dry at any moment after that level and before the next. Drying out just as the next is read counts. A level of 0 adds nothing if the books already had the pond dry.
- Salt's tolerance has, for each end, `sample_percent` of the salt held after the reading, and the salt in the gauge's error at that reading's salinity. It also has `sample_percent` plus `meter_percent` of all the salt that flowed in or out, which includes the whole weight of each haul. The sum is rounded up to a kilogram.
- A loss or a gain of exactly the rounded tolerance is `within`. `mm_per_day` is cut toward zero at two places.
- Salt's verdict is `unknown` if water that needed a sample was pumped in during the span. Pumping nothing doesn't count. A plant's brine pond counts even if all of the feed came out clean, since it still gets the salt.

### Plans
- A plan starts now, isn't saved, and proposes no hauls. It looks for the least spill, and pumps nothing if there's room already.
- Of plans that spill the same, it prefers the one that spoils the least of the water that's there at the start, then the fewest ponds, and only then less pumping. If that's the same too, it blends the least. It spares the saltiest ponds first where it still has a choice, counting the salt that the wells will bring.
- An irrigation pond's salinity in the books, when the plan starts, is at most twice the limit of an outlet that its pipes lead to, directly or through other ponds. Its limit is the strictest such one. Shut pipes count, a plant doesn't, an empty pond is fresh, and needing a sample makes no difference.
- A plan spoils an irrigation pond by pumping in water above its limit, and leaving it above that limit, by the books, as the rain begins. Water that needs a sample spoils it too, however little there is and however fresh the books have it. A pond that's left empty isn't spoiled, but a plan doesn't drain a sump just for that.
- If no safe plan makes enough room, it does what it safely can, and says how much each pond would still spill.
- It may not borrow a pond's storm room to stop another from spilling. So a nearly full feed pond spills its wells' water while the plant waits for the clean pond to make room, and the plan reports that.
- What the wells run over a pond's brim before its pumps catch up is a spill too. A pond that the books already have as overfull starts at its brim, and still has to be pumped down by the books' excess.
- It spoils a pond only as a last resort against a spill, with no more salty water than that takes, counting any that's blended into other irrigation ponds. Water above a pond's limit waits for its release to finish, unless starting sooner makes a better plan.
- It doesn't count on evaporation for room, but does count it toward salinity. No pump runs once the rain begins.
- Water above a pond's last mark has run off with its salt, even if the books still hold it. A plan neither pumps it nor counts on it to dilute anything.
- Pumps leave a pond two hours' evaporation, since its last drops would be brine. Water that only passes through a pond evaporates there too.
- Nothing is pumped into a pond until it has room for the rain and for all of the wells' water that's still to come. That's judged hour by hour, so it may start in the hour in which another pump makes that room.
- A plan's own pumps or wells may dissolve a sampled crust. That pond, and all that its water reaches, then needs a sample for the whole of that hour and afterwards.
- A pond that has neither an opening nor a level shows `needs_level`, and voided ones don't count. A plant doesn't run if its clean pond or its brine pond is one. Such a pond's room still goes by the books, and it may be pumped out. Its water needs a sample in every pond that the plan takes it to, but the balance doesn't show that.
- With `leaks_since`, no pipe or plant runs if it leads to a pond that's leaking over the period from then until now. That pond may still be pumped out, and the forecast's wells still flow into it.
- Water exactly at an outlet's limit may be released.

### Sizes
- A field has up to 200 ponds, 200 outlets, 500 pipes and 50 plants. A forecast has up to 336 hours, 5,000 mm and 500 wells.
- A volume is at most 100,000,000 kL, and an area 2,000 hectares. A record that would take the books past 10,000 GL or a billion tonnes is refused. If an upgrade recounts saved records to more than that, the books from that record on answer `too_large` until it's voided.
