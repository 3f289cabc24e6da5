# Reviews

## 2027-01-08, of 8e61923

### Tried
All against the running server, on Postgres. These found nothing:
- Odd numbers, times, text and field names, paging, strangers and each role, repeated keys, and races for a quota, a key and an opening.
- 1,700 random records entered in order, and again shuffled by 8 callers with voids, while another read. The reports and each record's effects were the same. After a kill in the middle of 600 hauls, retrying them all counted each once.
- 1,300 random fields, half with extreme sizes. None gave a 500, and the other half's plans kept every outlet's limit on a separate model with steps of 15 s.
- The largest field, where a plan takes 2 s, and a million records, where a late one takes 12 s and a report 10 ms.

### Bugs
Unless it says otherwise, each case starts from an empty field. A pond has the default accuracy, a surface and a catchment of 10,000 m², and one mark: 40,000 kL at 4 m. Dates are in December 2026, at midnight UTC, and openings are on the 1st. Farm is an outlet with a limit of 650 mg/L, and pipes move 200 kL an hour. "The plan" is `{"rain_mm": 300, "hours": 48}`.

**1. A plan pumps brine into the irrigation pond when a brine pond has room, if another pond lies on the way.**
- Input: Brine opens at 4 m and 100,000 mg/L, Irrigation at 1 m and 100 mg/L, and Brine2 at 1 m and 100,000 mg/L. Sump has 100 m² and 400 kL at 4 m, and opens at 0 m. The pipes, in this order, are Brine → Sump, Sump → Irrigation, Sump → Brine2 and Irrigation → Farm. Ask for the plan.
- Right: the brine goes through Sump to Brine2, which has 27,000 kL of room. That takes the same pumping and spills nothing. NOTES.md allows brine into a pond of irrigation water only "as a last resort against a spill".
- Got: `leaves_room` is true, with 2,630 kL at 100,000 mg/L from Sump to Irrigation, and nothing to Brine2. That takes 10,000 kL of irrigation water from 100 to about 20,900 mg/L. If Sump's two pipes are added the other way round, the plan is right.
- It also happens if Sump opens at 1 m and 500 mg/L, and when the salt comes from the forecast's wells. For that, Holding opens at 3.7 m and 500 mg/L, with pipes to Irrigation and then to Spare (1 m, 4,500 mg/L), and a well of 200 kL an hour at 10,000 mg/L. The plan sends Irrigation 9,600 kL, at up to 2,672 mg/L, and leaves Spare's 27,000 kL of room unused.

**2. A sound, nearly empty pond is reported as leaking, though every measurement is within its accuracy.**
- Input: A opens at 0 m, with evaporation of 8 mm a day. On each of the 2nd, 4th and 6th it has 8 mm of rain, and a level of 0 m. The rain and the rate are exact, so each shower dries up in a day. Each level is 8 mm low, and `level_mm` is 10. Ask for `/leaks`.
- Right: `within`. TICKET.md's second must-hold says so of a sound pond "whose levels are each within `level_mm` of the truth, and whose other measurements are within their accuracy". Rule 13 in NOTES.md and the proof ask more: that the *booked* evaporation is accurate. That isn't a measurement, and here it's 0.
- Got: a loss of 240 kL against a tolerance of 224, `loss`, and `leaking`. Add B, opened at 4 m with a pipe to A, and the plan with `leaks_since` on the 1st lets B spill 3,000 kL while A has 37,000 kL of room.
- It goes the other way too. With no rain, and a level of 0.008 m on each day from the 2nd to the 7th, the dry pond shows a `gain` of 480 kL against 280.

### For the owner to decide
Each of these follows README.md or NOTES.md, and could hurt a user.
1. **A salty sample can be what lets a plan irrigate.** A opens at 0.1 m and 100 mg/L, with a pipe to Farm. It releases 5,000 kL on the 2nd, which is five times what the books hold, and gets 38,000 kL at 100 mg/L on the 4th. It needs a sample, so the plan releases nothing. Now enter a sample of 50,000 mg/L on the 3rd. The books have A dry then, so the sample adds no salt but clears `needs_sample`, and the plan sends Farm 1,000 kL "at 100 mg/L". Should a sample count when the books have no water to apply it to?
2. **Water that returns after a haul is irrigated unsampled** (NOTES.md's second question). A opens at 3.9 m and 4,500 mg/L, reads 0 m, has all 175,500 kg hauled, and reads 3.9 m again. The plan sends Farm 2,000 kL "at 0 mg/L".
3. **Small gains add up without a sample.** A opens at 2 m and 100 mg/L, and eight levels, each up by a tenth or less, take it to 3.9 m. Half of its water is then of unknown origin, and the plan sends Farm 2,000 kL "at 100 mg/L".
4. **A haul beyond the floor's salt hides a loss** (NOTES.md's first question). A opens at 0.2 m and 400,000 mg/L, gets 8,000 kL at 0 mg/L on the 15th, and is sampled at 65,000 mg/L on the 16th, so it has lost 150,000 kg and is leaking. After a haul of 150,000 kg of older crust on the 12th, it's `within`, and `/losses` lists nothing.
5. **A plan can report a spill that a small field could avoid.** In 8 of 1,830 random fields of 2 to 5 ponds, shutting one pipe gave a plan that spilled at least 100 kL less. For example, A opens at 4 m and B at 3.8 m, both at 4,500 mg/L, and C at 1 m and 100 mg/L. The pipes are A → B at 100 kL an hour, A → C at 50, A → C at 500 and C → B at 200. A plant takes 100 kL an hour from B, with clean water to C and brine to A, at 80% recovery and 98% rejection. The plan has B spill 694 kL. With the pipe of 50 set to 0, nothing spills.
6. **A new survey looks like a leak.** A opens at 3 m, its mark is changed to 38,000 kL, and it reads 3 m on the 11th. It shows a loss of 1,500 kL against 200, and is `leaking`.
7. **A bad leak can hide its own salt.** A opens at 3 m and 4,500 mg/L, and on the 11th reads 0.03 m and is sampled at 4,500 mg/L. The books take it to be crusted, so they ignore the sample, and show 400,000 mg/L and no salt lost. By the sample, 133,650 of its 135,000 kg has gone. Its water does show as leaking.

## 2027-01-08, second review, of 1aceae5
The code is the same as above, so those findings stand.

### Tried
All against the running server, on Postgres. These found nothing:
- A separate model of the books and the leak report, written from NOTES.md. On 24 histories of up to 1,700 records, it agreed with 1,000 past balances, the losses and leaks of 1,000 periods, and what every listed record left in its ponds.
- Real upgrades from the builds of 67e0e05, d08e8c8 and 9336bad, with 1,300 records, the old copy still running, and two new copies starting at once. The books agreed with the model, a key from before the upgrade still counted once, and the old build wouldn't start again.
- Cutting the database's connections 25 times during 1,500 records. Retries counted each once.
- 40 writers behind a late record in a history of a million. All were saved, and reports waited 5 s at most.
- Five shapes of the largest field, where a plan takes under 3 s, and 16 such plans at once while records were entered.
- Replacing each part of the site, one key from two accounts, a retry after a void and a new token, and deleting, changing or truncating records in SQL.

The bugs came from cases made by hand, and from planning 1,900 small fields alone and then side by side.

### Bugs
The cases have the same defaults as the first review's.

**1. A plan pumps brine straight into the irrigation pond when a brine pond has room, unless the irrigation pond could itself release right now.** Unlike the first review's bug, no pond lies on the brine's way.
- Input: Brine opens at 4 m and 100,000 mg/L, Irrigation and Header at 1 m and 100 mg/L, and Brine2 at 1 m and 100,000 mg/L. The pipes, in this order, are Brine → Irrigation, Brine → Brine2, Irrigation → Header and Header → Farm. Ask for the plan.
- Right: 3,000 kL goes to Brine2, which has 27,000 kL of room. That takes the same pumping and spills nothing. NOTES.md allows brine into a pond of irrigation water only "as a last resort against a spill".
- Got: `leaves_room` is true, with all 3,000 kL sent to Irrigation, which takes it from 100 to 23,154 mg/L. If Brine's two pipes are added the other way round, the plan is right.
- It also happens with no Header, and a pipe from Irrigation to Farm, in each of these cases:
  - That pipe's rate is 0, as when it's shut for repairs.
  - Irrigation reads 1.11 m on the 2nd, and so is waiting for a sample.
  - Irrigation opens at 651 mg/L, which the forecast's rain would bring under the limit.

**2. A plan lets the saltier pond spill, and saves the fresher one, if the salt comes from the forecast's wells.**
- Input: Holding opens at 3 m and 100 mg/L, Fresh at 4 m and 500 mg/L, and Spare at 3.44 m and 100,000 mg/L. Holding and Fresh each have a pipe to Spare. Ask for the plan, with a well into Holding of 200 kL an hour at 10,000 mg/L, which takes it to 2,500 mg/L.
- Right: Holding gets Spare's 2,600 kL of room, and only Fresh spills. NOTES.md says that a plan "spares the saltiest ponds first where it has a choice". It has one, since without Fresh's pipe it does just that, with the same `spill_kl` of 3,000.
- Got: Fresh gets all of the room, and Holding spills 2,600 kL that's five times as salty, in either order of the pipes. If the well's water is recorded as an inflow instead, the plan is right.

**3. Two groups of ponds that each have a plan with no spill are told to spill when they're in one field, though no pipe joins them.** README.md warns that the search may miss a plan. Here it finds both halves, and it's the unrelated ponds that make it fail.
- Input: Brine opens at 3.9 m and 100,000 mg/L, and Irrigation1 at 3.9 m and 100 mg/L, with Brine → Irrigation1 at 100 kL an hour and Irrigation1 → Farm at 200. Feed opens at 4 m and 4,500 mg/L, and Irrigation2 at 3.8 m and 100 mg/L, with Feed → Irrigation2 and Irrigation2 → Farm at 100 each. Ask for the plan.
- Right: no spill. In a field of its own, each pair gets `leaves_room` true. They share only Farm, which has no limit on volume, so both plans can run at once.
- Got: `leaves_room` is false, and Feed spills 1,100 kL, in either order of the pairs. Of 370 fields made of 2 or 10 unconnected groups, 15 spilled over 50 kL more than their groups did apart, and none spilled that much less.

### For the owner to decide
Each of these follows README.md or NOTES.md, and could hurt a user.
1. **A salty sample casts no doubt on water that has just left the pond, even at the same moment.** A opens at 2 m and 100 mg/L, and Irrigation at 3.6 m and 100 mg/L, with a pipe to Farm. On the 2nd, A is sampled at 50,000 mg/L, sends Irrigation 3,000 kL and releases 1,000 kL to Farm. Pumping comes before samples, so Farm shows 100 kg of salt, where the sample implies 50,000, and an `unsampled_kl` of 0. Irrigation needs no sample, and the plan sends Farm 2,000 kL "at 100 mg/L", of water that would be at about 3,900.
2. **An ungauged pond's water is trusted once its transfer is recorded,** though a plan wouldn't trust it. U has no opening, gets 3,000 kL at 100 mg/L on the 2nd, and sends that much to the same Irrigation on the 3rd. On the 4th it reads 3 m and 50,000 mg/L. The plan again sends Farm 2,000 kL "at 100 mg/L".
3. **Unexplained water can bring a pond under the limit, with no haul and no sample.** A opens at 3.9 m and 500 mg/L, with a pipe to Farm, and reads 2 m on the 10th, which is 975 mg/L. It reads 3.9 m on the 20th. Those 19,000 kL count as missing water that came back fresh, and the plan sends Farm 2,000 kL "at 500 mg/L".
4. **Voiding a transfer and entering it again moves it behind the rest of its moment.** Brine (2 m, 100,000 mg/L) sends 3,000 kL to an empty Sump on the 2nd, and Sump sends it on to C (1 m, 100 mg/L) at the same time. C shows 23,154 mg/L. Void the first and enter it unchanged, and C shows 77 mg/L, with 300 t of salt left in Sump. Both do need a sample then.
5. **A sample a minute before its level can make a sound pond `leaking`.** A opens on 1 October at 1 m and 4,500 mg/L, with evaporation of 10 mm a day, which is within its accuracy of the true 8.3. On 30 November it's sampled at 9,000 mg/L, and reads 0.5 m. At the same moment, no salt is lost. With the level a minute later, 9,000 kg is lost against a tolerance of 5,400.
6. **One unsampled litre clears `leaking`.** A opens at 3 m and 4,500 mg/L, and is sampled at 2,000 mg/L on the 11th, so it has lost 75,000 kg against 10,400. After a transfer of 0.001 kL into it on the 5th, from a pond with no records, its verdict is `unknown`, and it isn't leaking.
7. **The least spill may be by far the most salt.** Feed (4,500 mg/L) and Brine (300,000 mg/L) open at 4 m, Clean at 1 m, and Spare at 3.64 m. Brine has a pipe to Spare, and a plant takes 200 kL an hour from Feed at 80% recovery, with its brine to Spare. The plan gives the plant all of Spare's room, and lets Brine spill 3,000 kL. Piping 600 kL of Brine there would spill 2,400 kL more in all, and about 150 t less salt. Likewise, a pond at 100 mg/L that needs a sample counts as saturated, and gets the room ahead of one at 100,000 mg/L.
