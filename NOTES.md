# Notes

## Open questions
- **Where does evaporation come from?** SPEC.md doesn't list it among what operators record. Here an operator sets a rate for each pond, which runs until the next one is set.
- **Does a low level mean that salt has left?** It could be a leak, or more evaporation than the rate allows for. Here only the water is shown as lost, and the salt stays on the books until a sample shows that it's gone.
- **What if no safe plan makes enough room?** Here the plan does what it safely can, and says how much each pond would still spill.

## Rules that must always hold
1. Evaporation removes water and never removes salt.
2. Every kilogram of salt that came in is in a pond, in a recorded outflow or shown as unexplained. So is every litre of water that hasn't evaporated.
3. No planned transfer overfills a pond, or takes the room that it needs for the forecast rain.
4. No planned transfer sends water above the salinity limit to irrigation.
5. A laboratory result that arrives late gives the same books as if it had been entered on time.
6. A record that was accepted is never lost, changed or counted twice. A wrong one is voided, and stays on file.
