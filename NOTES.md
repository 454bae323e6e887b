# Notes

## Open questions about the spec
- Is rule 14 meant for other gauges too? It's taken to be about the gauge whose weekend is accepted. A spread also changes the nearby figures of the gauges around it, and a blank of theirs goes if the new figures don't bear it out.
- May a run's blanks be split to keep rule 14? A spread can bring up a shift that takes in part of a run. The run's other blanks are then proposed without that part, since they would otherwise vanish until the shift was decided.

## Rules that must always hold
1. Spreading a multi-day total keeps it to the tenth of a millimeter. No repair adds or loses rain.
2. A missing day is never silently treated as dry.
3. A recommended tank meets the quote's limit on empty days whatever fell on the missing days, and no smaller stocked size is sure to. That takes the estimates in use as right.
4. No repair is made until the owner accepts it, and the readings as they were uploaded are kept until an upload replaces them. Deciding on a repair never changes them.
5. Accepting estimates or a repair changes exactly the recommendations that the owner was shown.
6. A closed quote never changes.
7. Only the owner and their staff can see or change anything.
8. Only the owner can undo an accepted repair.
9. A file that's taken in has had every one of its rows read.
10. An estimate is used only once the owner has accepted it, and only on a day that has no reading.
11. An estimate is never passed off as a reading: no proposed repair or other estimate, on any gauge, rests on one.
12. Only the owner can accept weekend totals in one go. That accepts nothing but the gauge's proposed weekend totals, with the amounts that were proposed, and changes no recommendation.
13. A zero whose rain shows up, by the rule under Proposals, is never proposed as a blank.
14. Accepting a weekend total never makes one of that gauge's proposed blanks vanish, unless another repair comes up on its days.
15. A weekend total that the owner has rejected is only ever accepted by itself.

## Other rules
**Uploads**
- Dates are `2026-03-31` or, day first, `31/3/2026`, from 1850 up to today in New Zealand. Rain is from 0 to 998.9 mm, to the tenth, since 999 is a common code for "no reading". Other columns are ignored.
- One bad or repeated row refuses the whole file, and the error gives its line. So does a cell that runs over more than one line, in any column, with the line where it begins.
- A date that a file leaves out isn't touched. A record runs from its first reading to its last, so blank rows before or after those aren't missing days. `missing_days` counts the record's gaps, and a day that a repair has left empty, which is still part of the record even if it's the first or last. It leaves out the days that have an estimate in use.
- A file is compared with the earlier uploads and not with the repairs, so it can be sent again as it grows.
- Changing a day that a decision was about withdraws the whole decision, and any accepted repair on top of it that no longer fits. If that would undo an accepted repair, it needs `?replace=true` and the owner: staff who send that get 403, and nothing changes. There's no other way to take a decision back.
- Staff may use `?replace=true` on other readings. It changes recommendations with no preview, and the readings that it replaces aren't kept.
- Uploaded readings count toward quotes at once, before any repair is decided.

**Proposals**
- A gauge's neighbours are the nearest eight within 25 km whose records overlap its own, with their accepted repairs. They're chosen once for the whole record, so nearer gauges that barely overlap it can crowd out others, which only `unchecked_days` shows. A day is checked only if two of them have a reading, and `unchecked_days` counts the rest. A neighbour's Monday doesn't count if its Sunday is missing. What they had is the most that over half of them reached.
- A neighbour's zeros are taken as typed. So one of two neighbours who types 0 for unread weekends can make a wet weekend be proposed as dry.
- A gauge that's entered twice counts as its own neighbour, and can vouch for its own faults.
- Of the readings that a shift moves, four have to be 2 mm or more and clearly fit the neighbours better one day over. It has to halve their mismatch, and fit at least as well as a move the other way. The day that it leaves behind becomes missing.
- A shift never writes over rain, and never puts a reading before the record's first day or after its last. One that would is cut back and judged by what it then moves, and the other days stay as they were dated. A shift past either end that an older version accepted stays, so a file that has that day undoes it.
- A weekend total is a Monday after a Sunday, or a Saturday and Sunday, that are all blank or all zero and follow a day with a reading. It has to be within a factor of three of the neighbours' total, give or take 1 mm, and is shared out as their rain was. Totals on other days, as after a holiday Monday, aren't spread.
- After a wet weekend, when the neighbours had 2 mm or more on the unread days, Monday also has to be nearer to their total than to their Monday, or else over three times their Monday, plus 1 mm. So in steady rain, a farm with 60% of its neighbours' rain gets no weekend totals. After any other weekend, zeros stay and only blanks are filled. A blank weekend can be proposed as dry, if the neighbours were dry and Monday agrees.
- Each zero on which the neighbours had 5 mm or more is judged by itself. It's proposed as a blank unless its rain shows up in one of two ways:
  - The day before has a reading that's above its own nearby figure by at least half of this day's.
  - The next wet reading's surplus is at least half of the neighbours' rain from this day to the end of its run of zeros. That surplus is the reading, less their rain from the day after the run up to its own day. There's none if one of those days has no nearby figure.
- Neither of those allows for a farm's usual share of its neighbours' rain, and the next wet reading can be weeks later. So a wetter farm's storm can hide a typed zero.
- In finding runs of zeros and the next wet reading, an accepted weekend total is taken as blank days with the whole total on Monday. "The day before" goes by the repaired reading. If a later shift has moved rain into or out of that weekend, its total is what its days now have, and if that's over 998.9 mm, they're taken as repaired.
- A run's blanks are one proposal, from the first of them to the last. They become missing, its other zeros stay, and the repair estimates nothing.
- Proposals never share a day. A shift comes before a weekend total, and that before a blank, so deciding one can bring up another. A run's blanks wait together, except that a shift which shares a day with an accepted weekend total holds back only the blanks on its own days.
- A repair isn't proposed if decisions of the same kind already cover all of its days. So a rejected blank can come back inside a longer proposal, which is accepted or rejected whole.

**Accepting weekend totals in one go**
- It goes once through those that are proposed when it's called, earliest first. Each is judged as its preview would be once the earlier ones that the call accepts are made, allowing for estimates. So of two that change a recommendation only together, the later is left.
- It leaves any that shares a day with a weekend total that the owner has ever rejected on that gauge, even if an upload has withdrawn that rejection. Each that's proposed counts as `left`, and the owner can accept it by itself.
- One that's left isn't tried again in that call, though later ones may have made it harmless. Another call can then accept it.
- A weekend isn't left just because the neighbours disagree about it.
- It looks at `recommendation` alone, so a quote's counts of days and its two sizes can change, and estimates can go out of use.
- All of a call's decisions are saved together, or none are.

**Estimates**
- A gap is a whole run of missing days in the repaired record. Estimates are offered for every gap, even one that has them already, unless it shares a day with a proposed repair.
- A day's nearby figure is the one that proposals use. The gauge is compared with those on the days that have a reading, follow a day with a reading, and have a nearby figure. With fewer than 180 such days, or under 200 mm nearby on them, nothing is offered, with `too_little_overlap`. That's said even of a gauge that has no gaps.
- A day's estimate is its nearby figure, times the gauge's total on those days, divided by the nearby total, times 80%. It's rounded down once, to a tenth, and capped at 998.9 mm. A day with no nearby figure stays missing.
- Whatever the reading after a gap has above its own day's estimate, or all of it if that day has none, comes off the gap's estimates, latest day first, none going below 0. A gap that ends the record has no such reading, so nothing comes off.
- Accepting saves the whole offer in place of the gauge's earlier estimates, so a gap that's no longer offered loses its own. With no days offered, `changes` is empty, accepting gets `nothing_to_estimate`, and the earlier estimates stay.
- An estimate can be more than really fell, and so make a tank too small.
- An offer's token stands for its days, their estimates and its changes, and not for the nearby figures.
- Accepted amounts are fixed, whatever happens at the neighbours. A gap's estimates are in use only while it's the same run of missing days, with the same reading after it. They stay saved when an upload or a repair alters that, so `accepted` still shows, and they're in use again if the gap goes back to how it was.
- An estimate never makes an upload need `?replace=true` or the owner. A repair's preview and `/review` allow for the estimates that it would put out of use, or back in.

**Quotes**
- Each day the rain comes in, the overflow spills, and then the day's water is drawn. A day is empty if the tank can't supply all of it.
- All the rain on the roof reaches the tank. To allow for gutters and a first-flush diverter, enter a smaller roof area.
- Each of the twelve calendar months needs 20 readings within one year, though not all the same year, or the answer is `too_few_readings`. So 240 readings can be enough. Estimates don't count toward them.
- The tank starts as full as an earlier run leaves it, from empty, through the record's whole years. That run ends on the latest eve in the record of an anniversary of its first day. In a year with no 29 February, that day's anniversary is 1 March. A record under a year long is run whole. Both sizes use the same dates, and empty days are counted over the whole record.
- The limit on empty days applies to the worst 365 days in a row. An average would let one bad drought hide among good years.
- Two sizes are worked out: with the missing days left out, so that they add no rain, use no water and don't count toward the 365, and with them dry. `no_size_is_enough` counts as larger than any tank. If the size if dry is the larger, no tank is recommended, with `too_many_missing_days`. Otherwise the recommendation is the size if dry. `too_few_readings` comes before all that.
- Both sizes count an estimate in use as that day's rain. Those days are `estimated_days`, and count toward neither `recorded_days` nor `missing_days`. Closing a quote fixes that too, and it's 0 for one that was closed before there were estimates.
- A quote that was closed before there were two sizes keeps its advice, and its `if_missing_days_were_left_out` repeats its recommendation.
- A preview is about `recommendation` alone, and a change of reason is a change. A repair or estimates can also alter the counts of days and the two sizes without being listed as a change.
- A quote uses one gauge, which staff choose.

**Accounts**
- A business changes hands by handing over the owner's account and changing its password. Starting with a new `OWNER_NAME` adds a second owner, and neither can remove the other.

**Limits:** 1,000 gauges, 100 open quotes on each, 100 stocked sizes and 4 MiB in a file. A roof is at most 100,000 m², and a tank or a day's use at most 10,000,000 L.
