# Notes

## Rules that must always hold
1. No repair adds or loses rain, so spreading a multi-day total keeps it to the tenth of a millimeter.
2. A missing day is never silently treated as dry.
3. A recommended tank meets the quote's limit on empty days whatever fell on the missing days, and no smaller stocked size is sure to. That takes the estimates in use as right.
4. No repair is made until the owner accepts it, and only the owner can undo one. The readings as they were uploaded are kept until an upload replaces them, and deciding on a repair never changes them.
5. Accepting estimates or a repair changes exactly the recommendations that the owner was shown.
6. A closed quote never changes.
7. Only the owner and their staff can see or change anything.
8. A file that's taken in has had every one of its rows read.
9. An estimate is used only once the owner has accepted it, and only on a day that has no reading. It's never passed off as a reading: no proposed repair or other estimate, on any gauge, rests on one.
10. Only the owner can accept weekend totals in one go. The call accepts nothing but the gauge's proposed weekend totals, with the amounts that were proposed, and changes no recommendation.
    - It goes through them once, earliest first, and judges each as its preview would be once the earlier ones that it accepts are made. So of two that change a recommendation only together, the later is left. One that later ones have made harmless waits for another call.
    - A weekend total that shares a day with one that the owner has ever rejected on that gauge is only ever accepted by itself, even if an upload has withdrawn the rejection. While it's proposed, it counts as `left`.
    - All of a call's decisions are saved together, or none are.
11. A zero whose rain shows up, by the rule under Blanks, is never proposed as a blank.
12. Accepting a weekend total never makes one of that same gauge's proposed blanks vanish, unless another repair comes up on its days. A run's blanks may be split to keep this: a shift that shares a day with an accepted weekend total holds back only the blanks on its own days.

## Other rules
**Uploads**
- Dates are `2026-03-31` or, day first, `31/3/2026`, from 1850 up to today in New Zealand. Rain is from 0 to 998.9 mm, to the tenth, since 999 is a common code for "no reading". Other columns are ignored.
- One bad or repeated row refuses the whole file, and the error gives its line. So does a cell that runs over more than one line, in any column, with the line where it begins.
- A date that a file leaves out isn't touched. A record runs from its first reading to its last, so blank rows before or after those aren't missing days. A day that a repair has left empty is missing, even if it's the first or last.
- A file is compared with the earlier uploads and not with the repairs, so it can be sent again as it grows.
- Changing a day that a decision was about withdraws the whole decision, and any accepted repair on top of it that no longer fits. There's no other way to take a decision back. If that would undo an accepted repair, staff get 403 even with `?replace=true`, and nothing changes.
- Readings count toward quotes as soon as they're uploaded or replaced, with no preview, and before any repair is decided. Those that are replaced aren't kept.

**Neighbours**
- A gauge's neighbours are the nearest eight other gauges within 25 km whose records overlap its own, with their accepted repairs. They're chosen once for the whole record, so nearer gauges that barely overlap it can crowd out others.
- A day's *nearby figure* is the most that over half of the neighbours with a reading reached. It takes two readings, and `unchecked_days` counts the gauge's readings whose day has no figure. A neighbour's zeros are taken as typed, but its Monday doesn't count if its Sunday is missing.

**Shifts**
- Of the readings that a shift moves, four have to be 2 mm or more and clearly fit the neighbours better one day over. It has to halve their mismatch, and fit at least as well as a move the other way. The day that it leaves behind becomes missing.
- A shift never writes over rain, and never puts a reading before the record's first day or after its last. One that would is cut back and judged by what it then moves, and the other days stay as they were dated. A shift past either end that an older version accepted stays, so a file that has that day undoes it.

**Weekend totals**
- A weekend total is a Monday after a Sunday, or a Saturday and Sunday, that are all blank or all zero and follow a day with a reading. It has to be within a factor of three of the neighbours' total, give or take 1 mm, and is shared out as their rain was. Totals on other days, as after a holiday Monday, aren't spread.
- After a wet weekend, when the neighbours had 2 mm or more on the unread days, Monday also has to be nearer to their total than to their Monday, or else over three times their Monday, plus 1 mm. After any other weekend, zeros stay and only blanks are filled. So a blank weekend can be proposed as dry, if the neighbours were dry and Monday agrees.

**Blanks**
- Each zero on which the neighbours had 5 mm or more is judged by itself. It's proposed as a blank unless its rain shows up in one of two ways, neither of which allows for a farm's usual share of its neighbours' rain:
  - The day before has a reading that's above its own nearby figure by at least half of this day's.
  - The next wet reading's surplus is at least half of the neighbours' rain from this day to the end of its run of zeros. That surplus is the reading, less their rain from the day after the run up to its own day. There's none if one of those days has no nearby figure.
- In finding runs of zeros and the next wet reading, an accepted weekend total is taken as blank days with the whole total on Monday. "The day before" goes by the repaired reading. If a later shift has moved rain into or out of that weekend, its total is what its days now have, and if that's over 998.9 mm, they're taken as repaired.
- A run's blanks are one proposal, from the first of them to the last. They become missing, its other zeros stay, and the repair estimates nothing.

**Proposals of any kind**
- Proposals never share a day. A shift comes before a weekend total, and that before a blank, so deciding one can bring up another. A run's blanks wait together, except as rule 12 says.
- A repair isn't proposed if decisions of the same kind, that haven't been withdrawn, already cover all of its days. So a rejected blank can come back inside a longer proposal, which is accepted or rejected whole.

**Estimates**
- A gap is a whole run of missing days in the repaired record. Estimates are offered for every gap, even one that has them already, unless it shares a day with a proposed repair.
- The gauge is compared with the nearby figures on the days that have a reading, follow a day with a reading, and have a nearby figure. With fewer than 180 such days, or under 200 mm nearby on them, nothing is offered, with `too_little_overlap`. That's said even of a gauge that has no gaps.
- A day's estimate is its nearby figure, times the gauge's total on those days, divided by the nearby total, times 80%. It's rounded down once, to a tenth, and capped at 998.9 mm. A day with no nearby figure stays missing.
- Whatever the reading after a gap has above its own day's estimate, or all of it if that day has none, comes off the gap's estimates, latest day first, none going below 0. A gap that ends the record has no such reading, so nothing comes off.
- A gap that's no longer offered loses its estimates when the next offer is accepted. An offer with no days has no `changes`, and leaves the earlier estimates as they are.
- An offer's token doesn't stand for the nearby figures that are shown with it.
- Accepted amounts are fixed, whatever happens at the neighbours. A gap's estimates are in use only while it's the same run of missing days, with the same reading after it. They stay saved when an upload or a repair alters that, so `accepted` still shows, and they're in use again if the gap goes back to how it was.
- An estimate never makes an upload need `?replace=true` or the owner.

**Quotes**
- Each day the rain comes in, the overflow spills, and then the day's water is drawn. A day is empty if the tank can't supply all of it.
- All the rain on the roof reaches the tank. To allow for gutters and a first-flush diverter, enter a smaller roof area.
- Each of the twelve calendar months needs 20 readings within one year, though not all the same year, or the answer is `too_few_readings`, which comes before any other. So 240 readings can be enough. Estimates don't count toward them.
- The tank starts as full as an earlier run leaves it, from empty, through the record's whole years. That run ends on the latest eve in the record of an anniversary of its first day. In a year with no 29 February, that day's anniversary is 1 March. A record under a year long is run whole. Both sizes use the same dates, and empty days are counted over the whole record.
- The limit on empty days applies to the worst 365 days in a row. An average would let one bad drought hide among good years.
- A missing day that's left out adds no rain, uses no water and doesn't count toward the 365. When the size with those days left out is compared with the size if they were dry, `no_size_is_enough` counts as larger than any tank. Unless the size if dry is the larger, it's the recommendation.
- Each day of a record counts toward just one of `recorded_days`, `estimated_days` and `missing_days`. A day that an accepted repair has filled is recorded.
- A quote that was closed before there were two sizes repeats its recommendation as `if_missing_days_were_left_out`. One that was closed before there were estimates has 0 `estimated_days`.

**Previews**
- A preview, `/review` and the call that accepts weekend totals all go by `recommendation` alone, where a change of reason is a change. Each allows for the estimates that a repair would put out of use, or back in.

**Accounts**
- A business changes hands by handing over the owner's account and changing its password. Starting with a new `OWNER_NAME` adds a second owner, and neither can remove the other.

**Limits**
- There can be 1,000 gauges, 100 open quotes on each, 100 stocked sizes and 4 MiB in a file. A roof is at most 100,000 m², and a tank or a day's use at most 10,000,000 L.
- A page has at most 20 items for `/review` and a gauge's repairs, and 200 for the other lists.
