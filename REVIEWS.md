# Reviews

## 7 January 2027, at 2e87e7a

One bug was found. All of this was run against the built server.

**What was tried**
- About 50 odd CSV files, odd JSON, dates and page tokens, strangers, staff on the owner's routes, a dismissed account, repeated calls, and restarts after a kill.
- 1,200 random uploads, decisions, estimates and calls to accept weekend totals, on 60 made-up districts. After each, the recommendations matched a separate tank model, the rain added up, and the preview had come true.
- The proposals before and after accepting weekend totals, on 120 made-up ten-year records.
- 177 years with eight neighbours, 100 sizes and 100 open quotes. The slowest call by itself took 5.7 s. Three calls at once, and other changes sent during one, all went through.

### Bug: accepting weekend totals can make a proposed blank vanish, undecided
**Input.** Three gauges at one place have records for all of 2020. January and February are 0 mm. On other days the two neighbours have 5 mm and the farm has 6 mm. These days differ:

| February 2020 | Fri 21 | Sat 22 | Sun 23 | Mon 24 | Tue 25 | Wed 26 |
|-|-|-|-|-|-|-|
| Both neighbours | 20 | 0 | 0 | 0 | 20 | 0 |
| The farm | 0 | blank | blank | 0 | 0 | 24 |

The stock is 10,000, 15,000, 20,000, 25,000, 30,000 and 50,000 L. An open quote on the farm has a 200 m² roof, uses 460 L a day and allows no empty day. Two repairs are proposed: a blank on 21 February, whose preview takes the quote from 30,000 L to `too_many_missing_days`, and the weekend of 22 to 24 February, with no changes. The owner calls `POST /gauges/:id/weekends/accept`.

**The right answer.** 1 accepted and 0 left, with the blank still proposed. The ticket says "Shifts and blanks still wait for me to look at them". Nothing new is known about that Friday: Wednesday's 24 mm is Tuesday's rain, read a day late, and Friday's is still nowhere.

**What it did.** It answered 1 accepted and 0 left, and then nothing was proposed. `/review` shows 0 repairs, accepting the blank by its id gets 404, and the decisions have no entry for it. 21 February stays 0 mm, the quote has 0 missing days, and no estimate is offered. So a likely blank counts as dry, and the owner is never asked. Accepting such a weekend by itself does the same.

It's rare, and in this case the tank isn't made too small. In the 120 made-up records, 2 of 1,404 proposed blanks vanished with nothing in their place.

### For the owner to decide
Each of these was seen, and each follows README.md or NOTES.md. The district is the one above, but from 2019 to 2021 and without those February days, and the quote uses 405 L a day. Dates are in 2020.

1. **One neighbour who types 0 for unread weekends can make a wet weekend dry.** For 6 to 8 June one neighbour has 5, 5, 5, the other 0, 0, 15, and the farm blank, blank, 15. The call accepts 0, 0, 15, and the days are no longer missing. Nobody sees it now that weekends are accepted in one go, and only an upload that changes those days takes it back. Should a weekend wait for you when the neighbours disagree?
2. **Rain can be counted twice after a spread.** For Friday 5 to Monday 8 June the neighbours have 15, 5, 5, 5, and the farm 0, blank, blank, 36. The call makes that 0, 12, 12, 12. Friday is then proposed as a blank, though its rain was in the 36. With that and its estimate accepted, the four days have 43.2 mm.
3. **Staff can cancel your rejection, and the next call accepts that repair unseen.** You reject a weekend. Staff replace its Monday with 19 mm, and then with the original 18 mm. The rejection is withdrawn, and the call accepts the very same repair. Should one that you've ever rejected be left for you?
4. **A rejected blank can come back inside a longer one.** The farm has 0, blank, blank, 0, 0 from Friday 5 June, and the neighbours 5, 0, 0, 0, 5. You reject Friday's blank. After the call there's one proposal for 5 to 9 June, so you can't accept Tuesday's blank without Friday's.
5. **Staff can shrink a recommended tank with no preview.** Replacing each 1 February with 100 mm took the quote from 25,000 L to 15,000 L, and the old readings aren't kept.
6. **Estimates can make a tank too small.** With March and April blank, accepting estimates gave 25,000 L. Those months were then uploaded as dry, and the quote needed 50,000 L.
7. **Blanks at the end of a file aren't counted as missing.** A 2019 record followed by 121 blank rows gives 25,000 L and 0 missing days. One more reading after them gives `too_many_missing_days`.
8. **New gauges can switch off a gauge's checks.** Seven nearer gauges with one reading each crowded out a good neighbour. The farm's weekend total was no longer proposed, and the call answered 0 and 0. Only `unchecked_days` showed it.
