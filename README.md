# Emissions Audit Sampler

An HTTP service that leads an auditor to source documents in proportion to the emissions they claim,
and projects the errors found onto the whole inventory. The method is monetary unit sampling, with
kilograms of CO2e in place of money.

## Running it

    stet build
    tmp/main

It listens on `HOST` and `PORT` (127.0.0.1 and 8080), and keeps its data in the folder `DATA` (data).
Anyone who can reach it can sign up.

## An audit, from start to finish

The auditor and the partner each have an account. The auditor opens an audit that names the partner,
and loads the client's inventory.

```sh
api=http://127.0.0.1:8080
field() { sed "s/.*\"$1\":\"\([^\"]*\)\".*/\1/"; }
join() { curl -s $api/join --json "{\"name\": \"$1\", \"password\": \"a long password\"}" | field token; }
ann="Authorization: Bearer $(join ann)"
pat="Authorization: Bearer $(join pat)"

audit=$api/audits/$(curl -s $api/audits -H "$ann" --json '{"client": "Acme", "partner": "pat",
  "period": {"from": "2026-01-01", "to": "2026-12-31"}}' | field id)

curl -s -X PUT $audit/inventory.csv -H "$ann" -H 'Content-Type: text/csv' --data-binary @- <<END
document,activity,quantity,unit,from,to,factor
Power bill 17,electricity,50000,kWh,2026-01-01,2026-03-31,0.2
Fuel card 3,diesel,200,litre,2026-02-01,2026-02-28,2.5
Fuel card 4,diesel,200,litre,2026-02-01,2026-02-28,2.5
END
```

She chooses an interval, and the service draws the start. Here that picks the power bill, which is
larger than the interval, and one of the two fuel cards.

```sh
curl -s $audit/sample -H "$ann" --json '{"interval_kg": 1000}'
next() { curl -s "$audit/picks?show=unexamined&limit=1" -H "$ann" | sed 's/.*"number":\([0-9]*\).*/\1/'; }
```

She records what each line's evidence says, and the service compares the two. The bill is for less
than was claimed. The picked fuel card is missing, which adds the other as an extra line, and that
one is understated.

```sh
curl -s $audit/picks/$(next)/findings -H "$ann" --json '{"evidence": {"status": "seen",
  "document": "Power bill 17", "quantity": 48000, "unit": "kWh", "factor": 0.2,
  "period": {"from": "2026-01-01", "to": "2026-03-31"}}}'
curl -s $audit/picks/$(next)/findings -H "$ann" --json '{"evidence": {"status": "missing"}, "note": "Asked twice"}'
curl -s $audit/picks/$(next)/findings -H "$ann" --json '{"evidence": {"status": "seen",
  "document": "Fuel statement", "quantity": 220, "unit": "litre", "factor": 2.5,
  "period": {"from": "2026-02-01", "to": "2026-02-28"}}}'

curl -s -X POST $audit/report -H "$ann"
curl -s $audit/report -H "$pat"
```

The report has two totals, each as overstated, understated and net. **Don't add them together.**

- `known` is what was found in every examined line. Here the net is 400 + 500 − 50 = 850 kg.
- `projected` is the estimate for the whole inventory. A large line counts as found, a random line's
  share in error is applied to one interval, and an extra line counts for nothing. Here the net is
  400 + 1,000 = 1,400 kg. It's a best estimate, with no allowance for sampling risk.

## Routes

| Route | What it does |
|-|-|
| `POST /join`, `/login`, `/logout` | The first two take `name` and `password`, and give a bearer `token` |
| `POST /audits` | Opens an audit, from `client`, `period` and `partner` |
| `GET /audits`, `/audits/:id` | Your audits, each with its `stage`: `planning`, `testing` or `reported` |
| `DELETE /audits/:id` | Discards an audit, until the draw |
| `PUT /audits/:id/inventory` | Replaces the inventory, until the draw. It takes `{"lines": […]}`, each with `document`, `activity`, `quantity`, `unit`, `period` and `factor` |
| `PUT /audits/:id/inventory.csv` | The same from CSV, with `from` and `to` in place of `period` |
| `GET /audits/:id/inventory` | The lines, each with its `number`, `claimed_kg` and `offset_kg` from the beginning |
| `POST /audits/:id/sample` | Draws the sample, once, from `interval_kg` |
| `GET /audits/:id/sample` | The interval, the recorded start, and how many picks are unexamined |
| `GET /audits/:id/picks` | The lines to examine, each `large`, `random` or `extra`. `show` may be `unexamined` or `errors` |
| `POST /audits/:id/picks/:number/findings` | Records or corrects a finding, and gives any extra lines |
| `GET /audits/:id/picks/:number/findings` | Every finding on that line, oldest first |
| `POST`, `GET /audits/:id/report` | Issues the final report once every pick is examined, and reads it |
| `GET /healthz` | Says that the server is up |

Only the auditor writes. A list has `items` and `next`, which you pass back as `from`, and takes a
`limit` of up to 1,000. A write that repeats an `Idempotency-Key` header is done once.

## What's proved

- The lines lie end to end, each claiming its quantity times its factor to the nearest gram.
- A line is selected exactly when one of the points `start + k × interval` falls on it, and the draw
  saves every such line. A line at least as large as the interval always is selected, and a smaller
  one is from as many of the possible starts as it has grams.
- Missing evidence is assessed as an error that supports nothing. No line is assessed as misstated
  without counting as an error.
- The extra lines chosen for an error are in its group and aren't picked yet. There are three,
  unless fewer are left.
- The projection leaves out extra lines, takes a large line's misstatement as it is, and applies a
  random line's share to one interval.
- No route changes or drops a draw, its inventory, a pick, a finding or a report, or adds a line to
  the sample after the draw. Only an audit's auditor changes its inventory, sample, findings or
  report. These are also checked on every write.
- An audit's inventory, sample, findings and report are read only for its auditor or its partner.

## What's checked on every write

A report is issued only once every pick has a finding. An audit's terms and people never change.

## What's only tested

- That the start is spread over the whole interval, and that the projection averages to the true
  misstatement over all starts.
- Which of quantity, unit, period and factor is at fault, and how many kilograms a document supports.
- Grouping lines by activity, taking the largest first, and that each error widens testing once.
- That the routes give the proved functions the right lines and the latest findings, and that the
  report shows their answers.
- Reading CSV and JSON, hiding the list of picks from outsiders, races, crashes, and an inventory of
  50,000 lines.
