# Rain Gauge Record Intake

This is an HTTP service for a business that installs household rainwater tanks, and sizes them from farmers' daily rain gauge records. Those records have mistakes in them, and a mistake can lead to the wrong tank.

Staff upload the records and enter quotes. Each quote recommends the smallest stocked tank that wouldn't have been empty on too many days. The service compares nearby gauges to spot dates that are a day out, blanks that were entered as zero, and weekend totals that were recorded on Monday. It proposes a repair for each, with a preview of the open quotes that would get another tank, and the owner accepts or rejects it. The owner can also accept all the weekend totals that change no recommendation in one go, and accept estimates for a gauge's missing days.

NOTES.md has the rules in detail.

## Running it
Build the service and start it:

    stet build
    OWNER_NAME=olive OWNER_PASSWORD='a long password' tmp/main

It listens on 127.0.0.1:8080 and keeps its data in data/. You can change those with `HOST`, `PORT` and `DATA`. The owner's account is made at the first start.

### An example
Run this in another terminal, while the service has no data. It logs in, and adds three made-up gauges with readings for 2020. Their summer drought ends on Sunday 1 March, but one farmer didn't read the gauge that day. They wrote 0, and put two days' rain on Monday.

    field() { sed -E "s/.*\"$1\":\"([^\"]*)\".*/\1/"; }
    token=$(curl -s 127.0.0.1:8080/login --json '{"name":"olive","password":"a long password"}' | field token)
    api() { route=$1; shift; curl -s -w '\n' -H "Authorization: Bearer $token" "127.0.0.1:8080$route" "$@"; }

    readings() {  # January and February are dry, and every other day has 5 mm.
      echo date,rain_mm
      month=1
      for days in 31 29 31 30 31 30 31 31 30 31 30 31; do
        for day in $(seq $days); do echo "$day/$month/2020,$((month > 2 ? 5 : 0))"; done
        month=$((month + 1))
      done
    }

    add_gauge() {
      id=$(api /gauges --json '{"name":"'$1'","latitude":'$2',"longitude":176.8}' | field id)
      api /gauges/$id/readings -H 'Content-Type: text/csv' --data-binary @- > /dev/null
      echo $id
    }

    readings | add_gauge North -39.48
    readings | add_gauge South -39.52
    farm=$(readings | sed 's|^1/3/2020,5|1/3/2020,0|; s|^2/3/2020,5|2/3/2020,10|' | add_gauge Farm -39.5)

Next, set the stocked sizes and add a quote that uses that farm's gauge. The drought looks a day longer than it was, so the quote recommends 30,000 L.

    api /tanks -X PUT --json '{"litres":[20000,25000,30000]}'
    quote=$(api /quotes --json '{"customer":"Hemi","gauge":"'$farm'","roof_m2":200,"daily_litres":405,"max_empty_days":0}' | field id)
    api /quotes/$quote

The service proposes one repair, of the kind `weekend_total`. Its `changes` show that the quote would go from 30,000 L to 25,000 L.

    repairs=$(api /gauges/$farm/repairs)
    echo "$repairs"

The owner accepts it by sending back its `preview` token, and the quote then recommends 25,000 L.

    api /gauges/$farm/repairs/$(echo "$repairs" | field id)/accept --json '{"preview":"'$(echo "$repairs" | field preview)'"}'
    api /quotes/$quote

A gauge needs about a year of readings before its quotes get a tank, and two neighbours within 25 km before its readings are checked.

## Routes
Every route but `POST /login` and `GET /healthz` needs the token from logging in. An error is `{"error": code, "message": …}`.

| Route | Who | What |
|-|-|-|
| `POST /login`, `/logout`, `/password` | | `{name, password}`; nothing; `{old_password, password}` |
| `GET /staff`, `POST /staff`, `DELETE /staff/:id` | Owner | `{name, password}` adds someone |
| `GET /gauges`, `POST /gauges`, `PUT /gauges/:id` | | `{name, latitude, longitude}` |
| `POST /gauges/:id/readings` | | A CSV file with the columns `date` and `rain_mm`. A blank is a missing day, and each row is one line. Add `?replace=true` to overwrite earlier readings. If that would undo an accepted repair, it needs the owner |
| `GET /gauges/:id/readings` | | Each day as uploaded and as repaired, with null if it's missing, and its `estimated_mm` if an estimate is in use. It takes the dates `?from=` and `?to=` |
| `GET /tanks`, `PUT /tanks` | Owner, to change it | The stocked sizes, as `{litres: […]}` |
| `GET /quotes`, `GET /quotes/:id` | | Each has its `recommendation`, its `recorded_days`, `missing_days` and `estimated_days`, and the sizes `if_missing_days_were_left_out` and `if_missing_days_were_dry` |
| `POST /quotes`, `PUT /quotes/:id` | | `{customer, gauge, roof_m2, daily_litres, max_empty_days}` |
| `POST /quotes/:id/close` | | Fixes the quote and its recommendation for good |
| `GET /review` | | For each gauge, how many repairs are proposed, and what would change if all were accepted |
| `GET /gauges/:id/repairs` | | The proposed repairs. Each has the `changes` that it would make to open quotes, and a `preview` token |
| `GET /gauges/:id/repairs/:repair` | | One of them day by day, beside the neighbours' readings |
| `POST /gauges/:id/repairs/:repair/accept` | Owner | `{preview}`. It gets 409 `stale_preview` if the changes are no longer those that were shown |
| `POST /gauges/:id/repairs/:repair/reject` | Owner | |
| `POST /gauges/:id/weekends/accept` | Owner | No body. It accepts the proposed weekend totals that change no open quote's recommendation, earliest first, and answers with how many it `accepted` and how many it `left`. It leaves any that shares a day with a weekend total that was ever rejected on that gauge |
| `GET /gauges/:id/decisions` | | Who decided what, and which recommendations it changed |
| `GET /gauges/:id/estimates` | | The `days` that are offered now, or `why_none`, the `changes` that accepting would make, a `preview` token, and who `accepted` the saved estimates and when |
| `POST /gauges/:id/estimates/accept` | Owner | `{preview}`. It saves the offer in place of the earlier estimates, and answers with its `changes`. It gets 409 `nothing_to_estimate` if no days are offered, or `stale_preview` if the days, their estimates or the changes aren't those shown |
| `DELETE /gauges/:id/estimates` | Owner | Takes back any saved estimates, and answers with the `changes` |

A list that has `next` comes in pages: pass that as `?from=`, and a page's size as `?limit=`. A recommendation is `{"tank_litres": 10000, "why_none": null}`, or has no tank and the reason `no_size_is_enough`, `too_few_readings` or `too_many_missing_days`. The last means that the tank would have to be larger if the missing days were dry than if they're left out.

**One call to accept weekend totals has a limit.** It tries the earliest 250,000,000 ÷ (the days in the gauge's record × (its open quotes + 1)) of them, not counting those that it leaves for a rejection, and counts any others as `left`. That's enough for a ten-year record with 100 open quotes, or for ten years of weekends with five open quotes in a record that begins in 1850. At worst, with such a record and 100 open quotes, it's 38. With no open quote there's no limit. Call it again to go on. It starts from the earliest each time, so if it accepts none, decide on those first. Ten years with five quotes takes about 0.2 s. A call that reaches the limit takes several seconds, and other changes wait for it.

## What's a guess
**The readings can't always settle which repair is right.** A much drier farm's late reading can still be missed, if it's too small to pass for a weekend total or for the earlier day's rain. That day can then be proposed as a blank, and its rain estimated again, which can make a tank too small. And a large reading, even weeks later, can hide a typed zero, which then counts as dry. The neighbours can mislead too: one who types 0 for unread weekends can make a wet weekend look dry, and a gauge that's entered twice vouches for its own faults.

**A tank's starting level is an estimate,** since nobody knows the weather before a record began. It's what a run from empty through the record's whole years leaves in the tank.

**An estimate for a missing day is a guess, and it can make a tank too small.** It's 80% of what the neighbours' rain suggests, but the farm may have had less. Once the owner accepts it, both of a quote's sizes count it as that day's rain, and the promise about a recommended tank takes it as right. `estimated_days` says how many such days a quote rests on. A gap's estimates are in use only while it's the same run of missing days, with the same reading after it.

## How it's checked
`stet prove --thorough` checks the proofs, and `stet test --thorough --scripts` runs the tests.

### Proved
The proofs cover calls that return, and take the store's word for how its tables work.

- **No rain is added or lost.** A spread keeps its total to the tenth of a millimeter, and a repaired record has exactly as much rain as was uploaded.
- **A missing day stays missing** in the repaired record, until an upload or an accepted repair fills it. A blank cell is read as missing, and nothing else is.
- **An upload saves every row that was read from its file,** and touches no other readings. A refused one changes nothing. Without `?replace=true`, it overwrites no reading and undoes no accepted repair.
- **An open quote's recommended tank is stocked and meets the limit on empty days,** over the record, whatever fell on the missing days. Each smaller stocked size misses the limit if they were dry. The quote's two sizes, its counts of days and its reason for having no tank are right too. All of this takes the readings, the accepted repairs, the estimates in use and the tank's starting level as right.
- **Accepting a repair changes exactly the recommendations that its decision lists,** and rejecting one changes none. A preview lists just those that would change, and the route that accepts a single repair goes through only if its changes have the token that the owner sent. This says nothing of a quote's other figures, the estimates in use or other proposals, which a repair can alter unseen.
- **The route that accepts weekend totals in one go changes no recommendation.** It accepts only that gauge's proposed weekend totals, and none that shares a day with a weekend total that was ever rejected there.
- **The routes that accept estimates and take them back change exactly the recommendations that they answer with.** Accepting goes through only if the estimates and changes have the token that the owner sent. An estimate never takes a reading's place, and no proposed repair rests on one.
- **Only the owner** decides on a repair, undoes an accepted one, accepts estimates, takes them back or changes the stock, by any route. An upload by staff can still withdraw a rejection, or put estimates out of use.
- **No route** changes a closed quote, removes a gauge or its record, or changes the uploaded readings while it decides on a repair. A decision can be withdrawn, but not altered or removed.

### Checked at each change, and not proved
Accepted repairs fit the readings under them, and a decision is only withdrawn when its gauge's readings change. The limits on gauges and open quotes are checked in the same way.

### Only tested
- **Proposals.** Which repairs are proposed is tested on made-up weather, and not yet on real records. That includes the rules that a zero whose rain shows up isn't a blank, that accepting a weekend total loses none of the gauge's blanks, and that a rejected repair isn't proposed again.
- **Files.** Tests cover reading a CSV file, with every line read or else the file refused. They also cover finding the days that it changes, and that valid files get in.
- **Estimates.** The gaps that are offered and their amounts are compared with a plain version. That an offer is worked out from readings alone is tested too. How close estimates come to the real rain hasn't been checked at all.
- **Weekend totals in one go.** Tests show that the call accepts every one that it should, in order, and cover `left` and the limit.
- **Quotes.** Tests show that closing a quote saves what it said at the time, and that the starting level doesn't join a record's last drought to its first.
- **Routes.** Tests cover who counts as the owner and who may call each route. They show that each route acts on the gauge and the repair that were named and answers with the right JSON, that a token belongs to what was shown with it, and that other previews get other tokens.
- **Failures and size.** The server is tested with simultaneous requests, crashes and disk faults. test/run.stet runs it on 176 years of readings with 100 sizes and 100 open quotes, where a page of previews takes two or three seconds.
