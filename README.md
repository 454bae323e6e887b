# Rain Gauge Record Intake

An HTTP service for one rainwater tank installer. Staff upload farmers' daily gauge records. The service compares nearby gauges to spot dates shifted by a day, blanks entered as zero and weekend totals recorded on Monday, and proposes repairs. For each one it shows which open quotes would get another tank size, and the owner accepts or rejects it. The weekend totals that change no recommendation can be accepted together. It also offers estimates for a gauge's missing days, which the owner can accept in one go. NOTES.md has the decisions that the spec left open.

## Running it

    stet build
    OWNER_NAME=olive OWNER_PASSWORD='a long password' tmp/main

It listens on 127.0.0.1:8080 (`HOST`, `PORT`) and keeps its data in data/ (`DATA`). The owner's account is made at the first start.

This adds three made-up gauges, one of which has a weekend's rain on Monday, and accepts the repair:

    field() { sed -E "s/.*\"$1\":\"([^\"]*)\".*/\1/"; }
    token=$(curl -s 127.0.0.1:8080/login --json '{"name":"olive","password":"a long password"}' | field token)
    api() { path=$1; shift; curl -s -w '\n' -H "Authorization: Bearer $token" "127.0.0.1:8080$path" "$@"; }

    for days in '20 0 0' '18 0 0' '0 0 20.1'; do
      gauge=$(api /gauges --json '{"name":"A farm","latitude":-39.5,"longitude":176.8}' | field id)
      printf 'date,rain_mm\n2025-06-27,0\n2025-06-28,%s\n2025-06-29,%s\n2025-06-30,%s\n' $(echo $days) |
        api /gauges/$gauge/readings -H 'Content-Type: text/csv' --data-binary @-
    done

    api /tanks -X PUT --json '{"litres":[5000,10000,25000]}'
    api /quotes --json '{"customer":"Hemi","gauge":"'$gauge'","roof_m2":180,"daily_litres":450,"max_empty_days":5}'
    repairs=$(api /gauges/$gauge/repairs)
    api /gauges/$gauge/repairs/$(echo "$repairs" | field id)/accept --json '{"preview":"'$(echo "$repairs" | field preview)'"}'
    api /gauges/$gauge/readings

With only four days of readings, that quote gets no tank, and says `too_few_readings`. It needs about a year.

## Routes
All but `POST /login` and `GET /healthz` need the token. An error is `{"error": code, "message": …}`.

| Route | Who | What |
|-|-|-|
| `POST /login`, `/logout`, `/password` | | `{name, password}`; nothing; `{old_password, password}` |
| `GET /staff`, `POST /staff`, `DELETE /staff/:id` | Owner | `{name, password}` adds someone |
| `GET /gauges`, `POST /gauges`, `PUT /gauges/:id` | | `{name, latitude, longitude}` |
| `POST /gauges/:id/readings` | | A CSV file with the columns `date` and `rain_mm`. A blank is a missing day, and each row is one line. Add `?replace=true` to overwrite earlier readings. If that would undo an accepted repair, it needs the owner |
| `GET /gauges/:id/readings` | | Each day as uploaded and as repaired, with null if it's missing, and its `estimated_mm` if an estimate is in use. It takes the dates `?from=` and `?to=` |
| `GET /tanks`, `PUT /tanks` | Owner, to change it | The stocked sizes, as `{litres: […]}` |
| `GET /quotes`, `GET /quotes/:id` | | Each has its `recommendation`, its `recorded_days`, `missing_days` and `estimated_days`, and the sizes `if_missing_days_were_left_out` and `if_missing_days_were_dry` |
| `POST /quotes`, `PUT /quotes/:id` | | `{customer, gauge, roof_m2, daily_litres, max_empty_days}` |
| `POST /quotes/:id/close` | | Fixes the quote and its recommendation for good |
| `GET /review` | | For each gauge, how many repairs are proposed, and what would change if all were accepted |
| `GET /gauges/:id/repairs` | | The proposed repairs. Each has the `changes` that it would make to open quotes, and a `preview` token |
| `GET /gauges/:id/repairs/:repair` | | One of them day by day, beside the neighbours' readings |
| `POST /gauges/:id/repairs/:repair/accept` | Owner | `{preview}`. It gets 409 `stale_preview` if the changes are no longer those that were shown |
| `POST /gauges/:id/repairs/:repair/reject` | Owner | |
| `POST /gauges/:id/weekends/accept` | Owner | No body. It accepts the proposed weekend totals that change no open quote's recommendation, earliest first, and answers with how many it `accepted` and how many it `left`. It leaves any that shares a day with a weekend total that was ever rejected on that gauge |
| `GET /gauges/:id/decisions` | | Who decided what, and which recommendations it changed |
| `GET /gauges/:id/estimates` | | The `days` that are offered now, or `why_none`, the `changes` that accepting would make, a `preview` token, and who `accepted` the saved estimates and when |
| `POST /gauges/:id/estimates/accept` | Owner | `{preview}`. It saves the offer in place of the earlier estimates, and answers with its `changes`. It gets 409 `nothing_to_estimate` if no days are offered, or `stale_preview` if the days, their estimates or the changes aren't those shown |
| `DELETE /gauges/:id/estimates` | Owner | Takes back any saved estimates, and answers with the `changes` |

A list that has `next` comes in pages: pass that as `?from=`, and a page's size as `?limit=`. A recommendation is `{"tank_litres": 10000, "why_none": null}`, or has no tank and the reason `no_size_is_enough`, `too_few_readings` or `too_many_missing_days`. The last means that the tank would have to be larger if the missing days were dry than if they're left out.

**One call to accept weekend totals has a limit.** It tries the earliest 250,000,000 ÷ (the days in the gauge's record × (its open quotes + 1)) of them, not counting those that it leaves for a rejection, and counts any others as `left`. That's enough for a ten-year record with 100 open quotes, or for ten years of weekends with five open quotes in a record that begins in 1850. At worst, with such a record and 100 open quotes, it's 38. With no open quote there's no limit. Call it again to go on. It starts from the earliest each time, so if it accepts none, decide on those first. Ten years with five quotes takes about 0.2 s. A call that reaches the limit takes several seconds, and other changes wait for it.

**The readings can't always settle which repair is right.** A much drier farm's late reading can still be missed, if it's too small to pass for a weekend total or for the earlier day's rain. That day can then be proposed as a blank, and its rain estimated again, which can make a tank too small. And a large reading, even weeks later, can hide a typed zero, which then counts as dry.

A tank's starting level is an estimate, since nobody knows the weather before a record began. It's what a run from empty through the record's whole years leaves in the tank.

**An estimate for a missing day is a guess, and it can make a tank too small.** It's 80% of what the neighbours' rain suggests, but the farm may have had less. Once the owner accepts it, both of a quote's sizes count it as that day's rain, and the promise about a recommended tank takes it as right. `estimated_days` says how many such days a quote rests on. A gap's estimates are in use only while it's the same run of missing days, with the same reading after it.

## How it's checked
The proofs cover calls that return, and take the store's word for how its tables work.

**Proved of the readings**
- Spreading a total keeps it to the tenth of a millimeter. No repair of any kind adds or loses rain, and a repaired record has exactly as much as was uploaded.
- No proposed repair reaches before its record's first day or after its last.
- A blank cell is read as missing, and nothing else is. The rest of reading a CSV file is only tested, including that every line is read as a row or else the file is refused.
- An upload saves every row that was read from the file, and touches no other day or gauge's readings. A refused one changes nothing.
- Without `?replace=true`, no reading is overwritten and no accepted repair is undone. That a file of new days gets in without it is only tested.
- With `?replace=true`, a file that could be read is refused only to staff, and only on a gauge that has an accepted repair. That they get through when they'd undo none is only tested.
- Each day of a repaired record has the reading from the last accepted repair that covers it, or else the uploaded one. So a missing day stays missing unless an upload or an accepted repair fills it.
- The decisions that are picked for an upload to withdraw are exactly those about a day that it changed, and the accepted repairs that no longer fit. The other repairs still fit. Finding the days that it changed is only tested.

**Proved of a quote**
- An open quote is worked out from its gauge's repaired record, the estimates in use and today's stock. A closed one gives the advice that was saved with it. That closing saves what the quote said at the time is only tested, as is reading one that an older version closed.
- An open quote's recommended tank is stocked, and meets the limit on empty days over the record, whatever really fell on the missing days. Each smaller stocked size misses the limit if they were dry. This takes the readings, the accepted repairs and the estimates in use as right, so a blank that was typed as 0 counts as dry until it's repaired.
- Each of the two sizes is the smallest stocked one that meets the limit, with the missing days left out or dry, and `no_size_is_enough` means that none does. The recommendation is the size if dry, or `too_many_missing_days` exactly when that's the larger. `too_few_readings` is given exactly when some calendar month has no year with 20 readings, which estimates don't count toward.
- `recorded_days`, `missing_days`, `estimated_days` and `why_none` are right. A day that an accepted repair has filled counts as recorded.
- Both sizes take their starting level from the record's whole years, as NOTES.md defines them. "Meets the limit" assumes that level. That it doesn't join a record's last drought to its first is only tested, in weather that's the same each year.
- Over those whole years, a tank that's found never to be empty had at least as much rain on the roof as the household used, counting the estimates in use. For the size with the missing days left out, that leaves out those days' water too.

**Proved of a decision**

These are about a quote's `recommendation` alone. Without any preview showing it, an accepted repair can also alter a quote's counts of days and its two sizes, put estimates out of use, and add or remove other proposals.
- Accepting a repair, by any route, changes exactly the recommendations that its decision lists, each from its `before` to its `after`. No other quote's changes, on any gauge. A rejection changes none.
- A preview lists each recommendation that the repair would change, once, and no others, with the token for that list. It allows for the estimates that the repair puts out of use or back in. That the routes which show previews use the right gauge is only tested.
- Accepting a single repair goes through only if its changes have the token that the owner sent. A route that's added later needn't ask for one. That other changes get another token, which is a 64-bit hash, is only tested. So is that the repair which is accepted or rejected is the one that the owner named.
- Accepting weekend totals in one go changes no quote's recommendation, on any gauge. It saves nothing but acceptances of weekend totals that are proposed for that gauge when it's called, with the amounts that were proposed, and `accepted` is how many. None of those shares a day with a weekend total that was ever rejected on that gauge, even if the rejection was withdrawn. This covers that route, and not one that's added later. That it accepts every one that it should, earliest first and under the owner's name, is only tested, as are `left` and the limit.

**Proved of estimates**
- A quote uses just its gauge's saved estimates whose gap is as it was, and never in place of a reading.
- Accepting estimates, or taking them back, changes exactly the recommendations that it answers with, and touches nothing but that gauge's estimates. Accepting goes through only if the saved estimates and those changes have the token that the owner sent. This covers those two routes, and not one that's added later. That the offer which is shown is the one that its token stands for, and that other offers get another token, are only tested.
- Repairs are proposed only from repaired readings, the gauge's own and its neighbours', with no estimates in them, and from the gauge's decisions. That an offer is given those same readings and nearby figures is only tested.
- Each offered gap is a whole run of missing days. Taking the rain that was left in a gauge off a gap's estimates lowers their total by that much, or to 0, and raises none. The amounts themselves, how much was left in the gauge, and which gaps are offered are only tested, against a plain version.

**Proved for every route, and also checked at each change**
- Only the owner decides on a repair, undoes an accepted one, accepts estimates, takes them back or changes the stock. An upload by staff can still withdraw a rejection, or put estimates out of use.
- Deciding on a repair leaves the uploaded readings as they were.
- A decision can be withdrawn, but not altered or removed, and a gauge's decisions are numbered without gaps.
- A closed quote never changes.
- No gauge or record is removed, though `?replace=true` can overwrite or blank any of its readings. Each record, quote and set of estimates has a gauge.

**Only checked at each change:** accepted repairs fit the readings under them, a decision is only withdrawn when its gauge's readings change, and the limits on gauges and open quotes.

**Only tested:** which repairs are proposed (on made-up weather, and not yet on real records), that a zero whose rain shows up isn't proposed as a blank, that accepting a weekend total doesn't make one of the gauge's blanks vanish, that a rejected repair isn't proposed again, that a file of real readings gets in whatever has been estimated, that each route passes its request to the proved functions and writes their answer as JSON, that valid requests are accepted, who counts as the owner and who may call each route, and simultaneous requests, crashes and disk faults. test/run.stet runs the built server on 176 years of readings with 100 sizes and 100 open quotes, where a page of previews takes two or three seconds, and an offer of estimates about half a second. How close estimates come to the real rain hasn't been checked at all.
