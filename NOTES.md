# Notes

README.md explains the words that these rules use.

## Rules that must always hold
1. Evaporation removes water and never removes salt.
2. Every kilogram of salt that came in is in a pond, in a recorded outflow or shown as unexplained. So is every litre of water that hasn't evaporated.
3. No planned transfer overfills a pond, or takes the room that it needs for the forecast rain.
4. No planned transfer sends water above the salinity limit to irrigation.
5. No plan pumps into a pond that needs a level, or into one that it shows as leaking.
6. Water that needs a sample, or comes to need one during a plan, is only planned for an outlet that takes anything. In a plan, a pond that needs a level needs a sample, even if it has had one.
7. Groups of ponds that no pipe or plant joins spill the same, whether they're planned together or apart.
8. A record that was accepted is never lost, changed or counted twice. A wrong one is voided, and stays on file.
9. A laboratory result that arrives late gives the same books as if it had been entered on time.
10. Straight after its opening, a pond holds just what the opening says, and doesn't need a sample.
11. Repeating a sample, with nothing in between, finds no further loss or gain.
12. A sample of a crusted pond changes no amount of water or salt in the books, then or later. It only changes which water needs a sample, and so `unsampled_kl`.
13. A sample of an empty pond never makes its water fit for irrigation.
14. A haul changes no pond's water or salinity at the moment that it happens.
15. An outlet's `unsampled_kl` is never more than its water.
16. Accuracy changes nothing in the balance or the losses.
17. A sound pond loses and gains nothing unrecorded. If its levels, meters and rain are within its accuracy, then whatever its surface:
    - Its water verdict is never `loss` if its rate of evaporation is within its accuracy too, however little it holds. Here a level's error includes rounding its volume down to a litre.
    - Its water verdict is `within` if what the books evaporated, from each record to the next, is within its accuracy too. An accurate rate isn't enough for that, since the books evaporate only the water that they hold.

    Percentages are of the booked amounts, and the truth goes by today's storage table, which has to be the one that the levels were entered by.

## Other rules
### Records
- One service is one field, and everyone who is signed in sees all of it.
- A record says what happened, so it's accepted even if it overfills a pond, fills one that needs a level, breaks an outlet's limit or uses no known pipe. An overfull pond shows negative room. A spill is recorded as a release, to an outlet that has no pipe.
- A record is refused if its time isn't between 1970 and now, its level is above the storage table, or it's a pond's second opening.
- At one moment, openings come first, then inflows and rain, then pumping and hauls, then levels, then samples. Other ties go by the order of entry.
- A record is turned into volumes by the site as it stands when it's entered, and changing a pond or a plant later doesn't alter it. So a rate of evaporation has to be set again if the pond's surface changes.
- A period includes `from` and leaves out `to`.
- If an upgrade recounts saved records to more than the books can hold, the books from that record on answer `too_large` until it's voided.

### The books
- A pond is well mixed. Rain brings no salt. Evaporation is from the whole surface, whatever the level. Salinity is total dissolved solids, shown rounded up.
- Records from before an opening count as usual until then. The opening is compared with the books, water and salt each apart: what it has more of counts under `opening`, and what it has less of is that pond's unexplained loss.
- Water that a low level doesn't find is *missing*, until the pond's next opening or sample with no crust. Its salt stays on the books until then. Pumping out a share of the pond takes the same share off its missing water.
- A high level, or pumping more than the books hold, finds extra water, which is an unexplained gain. That first makes up for missing water, and brings no salt. The rest is as salty as the pond. The pond needs a sample if its water is found to be over a tenth more than a total of two things: what it held, and the part of its missing water that went since its last haul above 0 kg. Exactly a tenth doesn't call for one, and the need goes with that record's own pumping too.
- A haul's outlet gets it whatever its limit, and a haul's gain of salt calls for no sample.
- If a pond's last sample was taken while it was crusted, it needs a sample again from the moment that its crust has dissolved or been hauled away, even if a new one forms. An opening ends that, as does a sample with no crust.
- A sample of a pond that the books have with neither water nor salt adds no salt, and leaves it needing a sample, even if it didn't before. In every other way it's a sample with no crust.
- An outlet's `unsampled_kl` goes up to the balance's time. Late records and voids correct it, but a sample from after the release doesn't.

### Leaks
- Today's accuracy, surface and storage table apply to every period. Replacing a pond without an `accuracy` gives it the defaults again.
- A span ends at the period's last reading. It starts at the opening if the period includes that, or else at the last reading before the period, or else at the first in it. It covers what follows its first reading in the books' order, up to and including its last. The two have to be at different times.
- The gauge's error is the larger of `level_mm` over the pond's surface and `level_mm` at the widest step of its storage table, rounded up to a litre. The widest step has the most volume to a millimetre, and the one from the floor counts.
- Water's tolerance is the sum of these, rounded up to a litre:
  - The gauge's error for each end of the span, and once more for each *dry level* between them. That's a level after which the books have the pond dry at any moment before the next. Drying out just as the next is read counts, but a level of 0 doesn't if the books already had the pond dry.
  - `meter_percent` of all inflows, transfers, treatments and releases, in or out. A plant's brine counts as its feed plus its clean water.
  - `rain_percent` of the rain, and `evaporation_percent` of what the books evaporated.
- Salt's tolerance has, for each end, `sample_percent` of the salt held after the reading, and the salt in the gauge's error at that reading's salinity. It also has `sample_percent` plus `meter_percent` of all the salt that flowed in or out, which includes the whole weight of each haul. The sum is rounded up to a kilogram.
- A loss or a gain of exactly the rounded tolerance is `within`. `mm_per_day` goes by the surface, and is cut toward zero at two places.
- Pumping nothing doesn't make salt's verdict `unknown`. A plant's brine pond counts as pumped into even if all of the feed came out clean, since it gets the salt.

### Plans
- A plan proposes no hauls, and pumps nothing if there's room already. No pump runs once the rain begins.
- An *irrigation pond's* salinity in the books, when the plan starts, is at most twice the limit of an outlet that its pipes lead to, directly or through other ponds. Its limit is the strictest such one. Shut pipes count, a plant doesn't, an empty pond is fresh, and needing a sample makes no difference.
- A plan *spoils* an irrigation pond by pumping in water above its limit, and leaving it above that limit, by the books, as the rain begins. Water that needs a sample spoils it too, however little there is and however fresh the books have it. A pond that's left empty isn't spoiled, but a plan doesn't drain a sump just for that.
- Of plans that spill the same, it prefers these, in order: spoiling the least of the water that's there at the start, spoiling the fewest ponds, sending irrigation ponds the least salty water if it spoils any, pumping the least, and blending the least. Where it still has a choice, it saves the saltiest ponds from spilling first, counting the salt that the wells will bring.
- Water above a pond's limit waits for that pond's release to finish, unless starting sooner makes a better plan. Water exactly at an outlet's limit may be released.
- Nothing is pumped into a pond until it has room for the rain and for all of the wells' water that's still to come, even to stop another from spilling. That's judged hour by hour, so it may start in the hour in which another pump makes that room. So a nearly full feed pond spills its wells' water while the plant waits for the clean pond. Whatever the wells run over a brim before the pumps catch up counts as a spill.
- Water above a pond's last mark has run off with its salt, even if the books still hold it. A plan neither pumps it nor counts on it to dilute anything. Such a pond starts at its brim, and still has to be pumped down by the books' excess.
- A plan doesn't count on evaporation for room, but does count it toward salinity, even for water that only passes through a pond. Pumps leave a pond two hours' evaporation, since its last drops would be brine.
- A plan treats a pond that needs a sample as saturated. Its own pumps or wells may dissolve a sampled crust. That pond, and all that its water reaches, then needs a sample for the whole of that hour and afterwards.
- No pipe or plant runs if it leads to a pond that needs a level or is shown as leaking, and a plant leads to both its clean pond and its brine pond. Such a pond may be pumped out, the forecast's wells flow into it, and its room goes by the books.
- A voided opening or level doesn't end the need for a level. The water of a pond that needs one needs a sample in every pond that the plan takes it to, but the balance doesn't show that.
