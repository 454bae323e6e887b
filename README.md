# Rain Gauge Record Intake

An HTTP service for one rainwater tank installer. Staff upload farmers' daily gauge records. The service compares nearby gauges to spot dates shifted by a day, blanks entered as zero and weekend totals recorded on Monday, and proposes repairs. For each one it shows which open quotes would get another tank size, and the owner accepts or rejects it. NOTES.md has the decisions that the spec left open.

## Running it

    stet build
    OWNER_NAME=olive OWNER_PASSWORD='a long password' tmp/main

It listens on 127.0.0.1:8080 (`HOST`, `PORT`) and keeps its data in data/ (`DATA`). The owner's account is made at the first start.

This adds three made-up gauges, one of which has a weekend's rain on Monday, and accepts the repair:

    field() { sed -E "s/.*\"$1\":\"([^\"]*)\".*/\1/"; }
    token=$(curl -s 127.0.0.1:8080/login --json '{"name":"olive","password":"a long password"}' | field token)
    api() { path=$1; shift; curl -s -w '\n' -H "Authorization: Bearer $token" "127.0.0.1:8080$path" "$@"; }

    for days in '20 0 0' '18 0 0' '0 0 20.1'; do
      gauge=$(api /gauges --json '{"name":"A farm","latitude":-39.5,"longitude":176.8}' | field id)
      printf 'date,rain_mm\n2025-06-27,0\n2025-06-28,%s\n2025-06-29,%s\n2025-06-30,%s\n' $(echo $days) |
        api /gauges/$gauge/readings -H 'Content-Type: text/csv' --data-binary @-
    done

    api /tanks -X PUT --json '{"litres":[5000,10000,25000]}'
    api /quotes --json '{"customer":"Hemi","gauge":"'$gauge'","roof_m2":180,"daily_litres":450,"max_empty_days":5}'
    repairs=$(api /gauges/$gauge/repairs)
    api /gauges/$gauge/repairs/$(echo "$repairs" | field id)/accept --json '{"preview":"'$(echo "$repairs" | field preview)'"}'
    api /gauges/$gauge/readings

With only four days of readings, that quote gets no tank, and says `too_few_readings`. It needs about a year.

## Routes
All but `POST /login` and `GET /healthz` need the token. An error is `{"error": code, "message": …}`.

| Route | Who | What |
|-|-|-|
| `POST /login`, `/logout`, `/password` | | `{name, password}`; nothing; `{old_password, password}` |
| `GET /staff`, `POST /staff`, `DELETE /staff/:id` | Owner | `{name, password}` adds someone |
| `GET /gauges`, `POST /gauges`, `PUT /gauges/:id` | | `{name, latitude, longitude}` |
| `POST /gauges/:id/readings` | | A CSV file with the columns `date` and `rain_mm`. A blank is a missing day. Add `?replace=true` to overwrite earlier readings |
| `GET /gauges/:id/readings` | | Each day as uploaded and as repaired, with null if it's missing. It takes the dates `?from=` and `?to=` |
| `GET /tanks`, `PUT /tanks` | Owner, to change it | The stocked sizes, as `{litres: […]}` |
| `GET /quotes`, `GET /quotes/:id` | | Each has its `recommendation`, its `missing_days`, and the size `if_missing_days_were_dry` |
| `POST /quotes`, `PUT /quotes/:id` | | `{customer, gauge, roof_m2, daily_litres, max_empty_days}` |
| `POST /quotes/:id/close` | | Fixes the quote and its recommendation for good |
| `GET /review` | | For each gauge, how many repairs are proposed, and what would change if all were accepted |
| `GET /gauges/:id/repairs` | | The proposed repairs. Each has the `changes` that it would make to open quotes, and a `preview` token |
| `GET /gauges/:id/repairs/:repair` | | One of them day by day, beside the neighbours' readings |
| `POST /gauges/:id/repairs/:repair/accept` | Owner | `{preview}`. It gets 409 `stale_preview` if the changes are no longer those that were shown |
| `POST /gauges/:id/repairs/:repair/reject` | Owner | |
| `GET /gauges/:id/decisions` | | Who decided what, and which recommendations it changed |

A list that has `next` comes in pages: pass that as `?from=`, and a page's size as `?limit=`. A recommendation is `{"tank_litres": 10000, "why_none": null}`, or has no tank and the reason `no_size_is_enough` or `too_few_readings`.

## How it's checked
**Proved**
- Spreading a total keeps it to the tenth of a millimeter, and no repair of any kind adds or loses rain over its days.
- A blank cell is read as missing. A missing day stays missing unless an uploaded row gives it a reading or an accepted repair covers it, and the run that a recommendation comes from leaves missing days out.
- The size that's chosen is stocked, meets the limit on empty days, and is the smallest that does. `no_size_is_enough` means that none does. Whether a record has too few readings is only tested.
- A tank that's found never to be empty had at least as much rain on the roof as the household used.
- Given a gauge's open quotes and its repaired record, a preview lists the right new recommendation for every quote whose old one would no longer be right. Finding those quotes, and making the repair on a trial copy, are only tested.

**Checked at every change to the data:** only the owner decides on a repair or changes the stock, a decision can be withdrawn but not rewritten, accepted repairs fit the readings under them, and a closed quote never changes. Each acceptance also checks its preview.

**Only tested:** which repairs are proposed (on made-up weather, and not yet on real records), the rest of reading a CSV file, that the routes pass the right records to the proved functions, who may call each route, and simultaneous requests, crashes and disk faults. test/run.stet runs the built server on 176 years of readings with 100 sizes and 100 open quotes, where a page of previews takes about a second.
