# Reviews

## 7 January 2027, at 2e87e7a

One bug was found. All of this was run against the built server.

**What was tried**
- About 50 odd CSV files, odd JSON, dates and page tokens, strangers, staff on the owner's routes, a dismissed account, repeated calls, and restarts after a kill.
- 1,200 random uploads, decisions, estimates and calls to accept weekend totals, on 60 made-up districts. After each, the recommendations matched a separate tank model, the rain added up, and the preview had come true.
- The proposals before and after accepting weekend totals, on 120 made-up ten-year records.
- 177 years with eight neighbours, 100 sizes and 100 open quotes. The slowest call by itself took 5.7 s. Three calls at once, and other changes sent during one, all went through.

### Bug: accepting weekend totals can make a proposed blank vanish, undecided
**Input.** Three gauges at one place have records for all of 2020. January and February are 0 mm. On other days the two neighbours have 5 mm and the farm has 6 mm. These days differ:

| February 2020 | Fri 21 | Sat 22 | Sun 23 | Mon 24 | Tue 25 | Wed 26 |
|-|-|-|-|-|-|-|
| Both neighbours | 20 | 0 | 0 | 0 | 20 | 0 |
| The farm | 0 | blank | blank | 0 | 0 | 24 |

The stock is 10,000, 15,000, 20,000, 25,000, 30,000 and 50,000 L. An open quote on the farm has a 200 m² roof, uses 460 L a day and allows no empty day. Two repairs are proposed: a blank on 21 February, whose preview takes the quote from 30,000 L to `too_many_missing_days`, and the weekend of 22 to 24 February, with no changes. The owner calls `POST /gauges/:id/weekends/accept`.

**The right answer.** 1 accepted and 0 left, with the blank still proposed. The ticket says "Shifts and blanks still wait for me to look at them". Nothing new is known about that Friday: Wednesday's 24 mm is Tuesday's rain, read a day late, and Friday's is still nowhere.

**What it did.** It answered 1 accepted and 0 left, and then nothing was proposed. `/review` shows 0 repairs, accepting the blank by its id gets 404, and the decisions have no entry for it. 21 February stays 0 mm, the quote has 0 missing days, and no estimate is offered. So a likely blank counts as dry, and the owner is never asked. Accepting such a weekend by itself does the same.

It's rare, and in this case the tank isn't made too small. In the 120 made-up records, 2 of 1,404 proposed blanks vanished with nothing in their place.

### For the owner to decide
Each of these was seen, and each follows README.md or NOTES.md. The district is the one above, but from 2019 to 2021 and without those February days, and the quote uses 405 L a day. Dates are in 2020.

1. **One neighbour who types 0 for unread weekends can make a wet weekend dry.** For 6 to 8 June one neighbour has 5, 5, 5, the other 0, 0, 15, and the farm blank, blank, 15. The call accepts 0, 0, 15, and the days are no longer missing. Nobody sees it now that weekends are accepted in one go, and only an upload that changes those days takes it back. Should a weekend wait for you when the neighbours disagree?
2. **Rain can be counted twice after a spread.** For Friday 5 to Monday 8 June the neighbours have 15, 5, 5, 5, and the farm 0, blank, blank, 36. The call makes that 0, 12, 12, 12. Friday is then proposed as a blank, though its rain was in the 36. With that and its estimate accepted, the four days have 43.2 mm.
3. **Staff can cancel your rejection, and the next call accepts that repair unseen.** You reject a weekend. Staff replace its Monday with 19 mm, and then with the original 18 mm. The rejection is withdrawn, and the call accepts the very same repair. Should one that you've ever rejected be left for you?
4. **A rejected blank can come back inside a longer one.** The farm has 0, blank, blank, 0, 0 from Friday 5 June, and the neighbours 5, 0, 0, 0, 5. You reject Friday's blank. After the call there's one proposal for 5 to 9 June, so you can't accept Tuesday's blank without Friday's.
5. **Staff can shrink a recommended tank with no preview.** Replacing each 1 February with 100 mm took the quote from 25,000 L to 15,000 L, and the old readings aren't kept.
6. **Estimates can make a tank too small.** With March and April blank, accepting estimates gave 25,000 L. Those months were then uploaded as dry, and the quote needed 50,000 L.
7. **Blanks at the end of a file aren't counted as missing.** A 2019 record followed by 121 blank rows gives 25,000 L and 0 missing days. One more reading after them gives `too_many_missing_days`.
8. **New gauges can switch off a gauge's checks.** Seven nearer gauges with one reading each crowded out a good neighbour. The farm's weekend total was no longer proposed, and the call answered 0 and 0. Only `unchecked_days` showed it.

## 7 January 2027, a second review, at 84fb321

Two more bugs were found, both in which repairs are proposed. The code is as it was for the review above, so its bug is still open. All of this was run against the built server.

**What was tried**
- Known shifts, weekend totals and typed zeros, put into 105 made-up ten-year records of farms with 0.4 to 2.5 times their neighbours' rain. The sound records got no proposals. With the same rain as the neighbours, about 98% of the faulty wet days were found, or 95% where a shift and unread weekends met.
- Data saved by two older versions (8f17152 and 4bd7107), after a stop and after a kill. Readings, decisions, closed quotes and accounts came through. Going back to an older version lost nothing: it refused to start if it would have.
- A data file cut short, one with a byte changed, and a second server on the same folder, which were all refused. A data folder behind a link worked, and an upload that was cut off saved nothing.
- Staff names like the owner's, a staff name as `OWNER_NAME`, a changed password, and a reused `Idempotency-Key`.
- 1,000 gauges with 30 years each and 2,000 quotes, through every page. Also 177 years with 8,800 accepted repairs on each of seven gauges, and an upload that undid all of one's. The slowest call timed took 2.5 s.

In both bugs, three gauges at one place have records for all of 2020, with 0 mm in January and February except as shown. The stock is 10,000, 15,000, 20,000, 25,000, 30,000 and 50,000 L. An open quote on the farm has a 200 m² roof and allows no empty day.

### Bug: a drier farm's weekend totals aren't spotted, and their rain can then be counted twice
**Input.** The farm always gets 40% of its neighbours' rain: from March on they have 15 mm a day, and it has 6 mm. The quote uses 600 L a day. The four weekends that begin on 1, 8, 15 and 22 February are like this:

| | Sat | Sun | Mon |
|-|-|-|-|
| Both neighbours | 30 | 0 | 0 |
| The farm | 0 | 0 | 12 |

The owner accepts the repairs that are proposed, and then the estimates.

**The right answer.** Four weekend totals, each spread as 12, 0, 0. They meet NOTES.md's rule: a Monday after two zeros that follow a reading, "within a factor of three of the neighbours' total". It can't be Monday's own rain, since the neighbours had none. February has 48 mm, and a gauge with those true readings gets 30,000 L.

**What it did.** It proposed no weekend total, and `POST /gauges/:id/weekends/accept` answered 0 and 0. It proposed each Saturday as a blank, and then estimated 9.8 mm for it, with Monday's 12 mm still there. February then had 87.2 mm, and the quote got **20,000 L, two sizes too small**.

With those Saturdays and Sundays blank, nothing is proposed at all, and the quote says `too_many_missing_days`. With 11 mm on Monday against the neighbours' 20, 0, 0, the total is proposed, but with 9 mm it isn't. In the made-up records, weekend totals were proposed for 590 of 599 wet weekend days on a farm with the neighbours' rain, 363 on one with 60% of it, and 62 on one with 40%.

### Bug: of two wet days in one run of zeros, one gets the other's verdict
**Input.** From March on the neighbours have 5 mm a day, and the farm has 6 mm. The quote uses 550 L a day. The farmer wrote one fall a day early, and typed 0 for another a fortnight later:

| February 2020 | Tue 4 | Wed 5 | 6 to 18 | Wed 19 |
|-|-|-|-|-|
| Both neighbours | 0 | 20 | 0 | 20, or in a second run 30 |
| The farm | 24 | 0 | 0 | 0 |

**The right answer.** In both runs, a blank on the 19th alone. NOTES.md says that a zero is proposed "if the neighbours had 5 mm or more, unless that rain shows up in the next wet reading or on the day before". The 5th's rain shows up on the 4th. The 19th's is nowhere, and can't be in a reading taken 15 days before it fell. With the 24 mm dated the 5th, the program does propose just the 19th, and with that and its estimate accepted, the first run's quote gets 25,000 L. So does a gauge with the true readings, in either run (24 mm on the 5th, and 24 or 36 mm on the 19th).

**What it did.**
- With 20 mm, it proposed nothing. The 19th counts as dry, with 0 missing days and 0 unchecked, and the quote gets 30,000 L.
- With 30 mm, it proposed one repair that blanks both the 5th and the 19th, so the owner can't take just the right one. It then estimated 19.4 mm for the 5th, with the same fall still on the 4th. With both accepted, the quote got **20,000 L, a size too small**.

### For the owner to decide
Each of these was seen, and could fairly be meant.

1. **A storm weeks later can hide a typed zero.** In the second bug's district, without its February days, the neighbours have 20 mm on 7 January and the farm 0. The next rain, on 18 February, is 50 mm there and 60 mm at the farm, which is just its usual 20% more. That's taken as January's rain showing up, so no blank is proposed. With 10 and 12 mm on that day, one is. Should a farm's usual share be allowed for?
2. **A farm with 60% of its neighbours' rain gets no weekend totals in steady rain.** The ticket's case 6, with 3 mm a day and 9 mm on Mondays, answers 0 accepted and 0 left. With 3.4 and 10.2 mm, all 521 are accepted. Unlike in the first bug, such a Monday could be its own rain, and a test asks for ones like it to be left alone. NOTES.md doesn't give that rule.
3. **A gauge that's entered twice vouches for itself.** A farm with one neighbour had 1,096 `unchecked_days`. Once its file was also uploaded to a second gauge at the same place, it had 0, and its typed zero still wasn't proposed. It was, once there was a second real neighbour. Should a copy count as a neighbour?
