# Notes

## Open questions
- **Should a pond that needs a level also need a sample before a plan releases it?** Here it doesn't, since such a pond may still be pumped out. So if a pond that's really full of brine has no opening, and the forecast has fresh wells flowing into it, the plan releases it to a farm at the wells' salinity. It does show `needs_level`. Otherwise such a pond's water would only go to an outlet that takes anything, until it was opened or sampled.

## Rules that must always hold
1. Evaporation removes water and never removes salt.
2. Every kilogram of salt that came in is in a pond, in a recorded outflow or shown as unexplained. So is every litre of water that hasn't evaporated.
3. No planned transfer overfills a pond, or takes the room that it needs for the forecast rain.
4. No planned transfer sends water above the salinity limit to irrigation.
5. A laboratory result that arrives late gives the same books as if it had been entered on time.
6. A record that was accepted is never lost, changed or counted twice. A wrong one is voided, and stays on file.
7. Straight after its opening, a pond holds just what the opening says, and doesn't need a sample.
8. Repeating a sample, with nothing in between, finds no further loss or gain.
9. A sample of a crusted pond changes no amount of water or salt in the books, then or later. They're the same as if it had never been taken. It does change which water needs a sample, and so `unsampled_kl`.
10. Water that needs a sample, or comes to need one during a plan, is only planned for an outlet that takes anything.
11. No plan pumps into a pond that has neither an opening nor a level.
12. An outlet's `unsampled_kl` is never more than its water.

## Other rules
### Records
- One service is one field, and everyone who is signed in sees all of it.
- A record says what happened, so it's accepted even if it overfills a pond, fills one that needs a level, breaks an outlet's limit or uses no known pipe. An overfull pond shows negative room. A spill is recorded as a release, to an outlet that has no pipe.
- A record is refused if its time isn't between 1970 and now, its level is above the storage table, or it's a pond's second opening.
- At one moment, openings come first, then inflows and rain, then pumping, then levels, then samples. Other ties go by the order of entry.
- A record is turned into volumes by the site as it stands when it's entered. Changing a pond or a plant later doesn't alter it.
- A period includes `from` and leaves out `to`.

### The books
- A pond is well mixed. Rain brings no salt. Evaporation is from the whole surface, whatever the level.
- An operator sets each pond's rate of evaporation, which runs until the next one is set. It goes by the pond's surface when it was entered, so it has to be set again if that changes.
- Salinity is total dissolved solids, shown rounded up. Salt beyond 400,000 mg/L is a solid, which pumping leaves alone, and which dissolves again when water comes.
- Records from before an opening count as usual until then. The opening is compared with the books, water and salt each apart: what it has more of counts under `opening`, and what it has less of is that pond's unexplained loss.
- A level sets a pond's water, and a sample sets its salt. The differences are unexplained. So is pumping more than the books hold.
- A low level shows only the water as lost. Its salt stays on the books until a sample shows that it's gone.
- A pond is crusted while the books have any solid salt in it. A sample of it is still accepted and listed, and clears `needs_sample` while the crust lasts.
- If a pond's last sample was taken while it was crusted, it needs a sample again from the moment that its crust is gone, even if a new one forms. An opening ends that, as does a sample with no crust.
- Unexplained extra water is as salty as the pond, except where it makes up for water that went missing since the last sample or the opening. A sample of a crusted pond doesn't count as its last sample.
- A level, or pumping more than the books hold, may find more than the pond held just before plus its missing water. If the extra is more than a tenth of that total, the pond needs a sample. Exactly a tenth doesn't call for one.
- `needs_sample` travels with pumped water, including that of the record that raised it. A pond shows it until it's sampled or opened, and plans treat the pond as saturated.
- An outlet's `unsampled_kl` is how much of its water, up to the balance's time, left a pond that needed a sample. Late records and voids correct it, but a sample from after the release doesn't.

### Plans
- A plan starts now, and isn't saved. It looks for the least spill, spares the saltiest ponds first where it has a choice, and pumps nothing if there's room already.
- If no safe plan makes enough room, it does what it safely can, and says how much each pond would still spill.
- It may not borrow a pond's storm room to stop another from spilling. So a nearly full feed pond spills its wells' water while the plant waits for the clean pond to make room, and the plan reports that.
- What the wells run over a pond's brim before its pumps catch up is a spill too. A pond that the books already have as overfull starts at its brim, and still has to be pumped down by the books' excess.
- It may put brine in a pond of irrigation water, if a pipe leads there, as a last resort against a spill. Water above that pond's limit waits for its release to finish, unless starting sooner spills less.
- It doesn't count on evaporation for room, but does count it toward salinity. No pump runs once the rain begins.
- Water above a pond's last mark has run off with its salt, even if the books still hold it. A plan neither pumps it nor counts on it to dilute anything.
- Pumps leave a pond two hours' evaporation, since its last drops would be brine. Water that only passes through a pond evaporates there too.
- Nothing is pumped into a pond until it has room for the rain and for all of the wells' water that's still to come. That's judged hour by hour, so it may start in the hour in which another pump makes that room.
- A plan's own pumps or wells may dissolve a sampled crust. That pond, and all that its water reaches, then needs a sample for the whole of that hour and afterwards.
- A pond that has neither an opening nor a level shows `needs_level`, and voided ones don't count. A plant doesn't run if its clean pond or its brine pond is one. Such a pond's room still goes by the books, and it may be pumped out.
- Water exactly at an outlet's limit may be released.

### Sizes
- A field has up to 200 ponds, 200 outlets, 500 pipes and 50 plants. A forecast has up to 336 hours, 5,000 mm and 500 wells.
- A volume is at most 100,000,000 kL, and an area 2,000 hectares. A record that would take the books past 10,000 GL or a billion tonnes is refused. If an upgrade recounts saved records to more than that, the books from that record on answer `too_large` until it's voided.
