# Emissions Audit Sampler

This is an HTTP service for auditing a company's emissions inventory. An inventory has thousands of
lines, each a quantity of fuel or power multiplied by a conversion factor, and nobody can check them
all. The service picks lines in proportion to the kilograms of CO2e that they claim, and the auditor
compares each with its source document. The service then projects the errors that she found onto the
whole inventory, in a report for her partner. The method is monetary unit sampling, with kilograms
in place of money.

## Running it

    stet build
    tmp/main

The server listens on `HOST` and `PORT`, which are 127.0.0.1 and 8080 unless you set them. It keeps
its data in the folder that `DATA` names, or else in `data`. If that folder is from an earlier
release, read "Upgrading from an earlier release" first.

It's meant for a firm's private network, and anyone who can reach it can sign up. All of its data is
also in memory, where one account's rows and keys can take up to 1.3 GB, and uploads take more while
they're under way. So keep it where only people you trust can reach it.

## An audit, from start to finish

Start the server on an empty folder, and paste these commands in order into another shell. They need
curl 7.82 or later.

The auditor, Ann, and her partner, Pat, each sign up. She opens an audit that names him, and loads
the client's inventory.

```sh
api=http://127.0.0.1:8080
field() { sed "s/.*\"$1\":\"\([^\"]*\)\".*/\1/"; }
join() { curl -s $api/join --json "{\"name\": \"$1\", \"password\": \"a long password\"}" | field token; }
ann="Authorization: Bearer $(join ann)"
pat="Authorization: Bearer $(join pat)"

audit=$api/audits/$(curl -s $api/audits -H "$ann" --json '{"client": "Acme", "partner": "pat",
  "period": {"from": "2026-01-01", "to": "2026-12-31"}}' | field id)

curl -s -X PUT $audit/inventory.csv -H "$ann" -H 'Content-Type: text/csv' --data-binary @- <<END
document,activity,quantity,unit,from,to,factor
Power bill 17,electricity,50000,kWh,2026-01-01,2026-03-31,0.2
Fuel card 3,diesel,200,litre,2026-02-01,2026-02-28,2.5
Fuel card 4,diesel,200,litre,2026-02-01,2026-02-28,2.5
END
```

Each line claims its quantity times its factor, and the reply says that there are 3 `lines` with a
`claimed_kg` of 11,000. **Compare both figures with the client's own before you draw.** The service
doesn't read a total of the client's, a damaged CSV can load with less in it, and the inventory
can't be replaced after the draw.

She chooses an interval. The service lays the lines end to end in a fresh random order, draws the
start, and records both. Here that picks the power bill, which is larger than the interval, and one
of the two fuel cards.

```sh
curl -s $audit/sample -H "$ann" --json '{"interval_kg": 1000}'
next() { curl -s "$audit/picks?show=unexamined&limit=1" -H "$ann" | sed 's/.*"number":\([0-9]*\).*/\1/'; }
```

She records what each line's evidence says, and the service compares the two. Any difference in
quantity, unit, period or factor is an error, and so is missing evidence. An error widens the test
to similar lines, which are those of the same activity, by adding up to three of them as extra
lines.

Here the bill is for less than was claimed. The picked fuel card is missing, which adds the other as
an extra line, and that one is understated. She then issues the report, and Pat reads it.

```sh
curl -s $audit/picks/$(next)/findings -H "$ann" --json '{"evidence": {"status": "seen",
  "document": "Power bill 17", "quantity": 48000, "unit": "kWh", "factor": 0.2,
  "period": {"from": "2026-01-01", "to": "2026-03-31"}}}'
curl -s $audit/picks/$(next)/findings -H "$ann" --json '{"evidence": {"status": "missing"}, "note": "Asked twice"}'
curl -s $audit/picks/$(next)/findings -H "$ann" --json '{"evidence": {"status": "seen",
  "document": "Fuel statement", "quantity": 220, "unit": "litre", "factor": 2.5,
  "period": {"from": "2026-02-01", "to": "2026-02-28"}}}'

curl -s -X POST $audit/report -H "$ann"
curl -s $audit/report -H "$pat"
```

The report has two totals, each as overstated, understated and net. **Don't add them together.**

- `known` is what was found in every examined line. Here the net is 400 + 500 − 50 = 850 kg.
- `projected` is the estimate for the whole inventory. A large line counts as found, a random line's
  share in error is applied to one interval, and an extra line counts for nothing. Here the net is
  400 + 1,000 = 1,400 kg. It's a best estimate, with no allowance for sampling risk. For a verdict
  that allows for it, draw by terms.

## Planning against materiality

In place of `interval_kg`, a draw may give these terms. They're then fixed, and its sample shows
them.

| Term | What it is |
|-|-|
| `materiality_kg` | The largest misstatement that the partner can accept: above 0, and at most a billion tonnes |
| `confidence` | 90, 95 or 99 |
| `expected_kg` | The misstatement that the auditor expects, which is 0 if it's left out |
| `trivial_kg` | At most a tenth of materiality, and 0 if it's left out |

| Confidence | E | R(0) to R(10) |
|-|-|-|
| 90 | 1.5 | 2.31 3.89 5.33 6.69 8.00 9.28 10.54 11.78 13.00 14.21 15.41 |
| 95 | 1.6 | 3.00 4.75 6.30 7.76 9.16 10.52 11.85 13.15 14.44 15.71 16.97 |
| 99 | 1.9 | 4.61 6.64 8.41 10.05 11.61 13.11 14.58 16.00 17.41 18.79 20.15 |

The interval is (materiality − expected × E) ÷ R(0), rounded down to the gram, or the inventory's
claim if that's less. Bad terms get 400, as do terms that give under one gram or come with
`interval_kg`. An inventory that claims nothing gets 409.

A draw is final, so try the terms first. That saves nothing, and works at any stage.

```sh
curl -s "$audit/plan?materiality_kg=4600&confidence=95&expected_kg=1000" -H "$pat"
```

It gives `interval_kg`, the number of `large` lines, and an estimate of the `random` ones, which is
the small lines' claim ÷ the interval, rounded up.

An error in an extra line adds more lines in its turn, so repeated errors can widen a sample to
every similar line. It adds none if its evidence was seen and it's misstated, either way, by less
than `trivial_kg`. It's still an error everywhere else.

## The conclusion

If the draw had terms, the report's `conclusion` has an `upper_limit` and a `verdict`. Otherwise
it's `null`. The limit's `overstated_kg` and `understated_kg` each add up these three, from
misstatements in that direction alone, and are rounded up to the gram:

- What was found in large lines.
- R(0) × the interval, or the small lines' claim if that's less.
- The random lines' projections, largest first, with the kth multiplied by R(k) − R(k−1). Those
  after the tenth use the tenth's multiplier.

| Verdict | When | What it tells the partner |
|-|-|-|
| `material` | The `known` or `projected` overstatement or understatement is above materiality | What was found, or the best estimate, is already too much |
| `inconclusive` | Otherwise, if either limit is above materiality | The sample can't rule out a material misstatement at that confidence |
| `acceptable` | Otherwise | At that confidence, the listed lines aren't materially misstated, subject to "What an audit can miss" |

Nothing is netted, and no verdict stops a report from being issued. An `expected_kg` of 0 leaves no
room for errors, so even a tiny misstatement in a random line usually makes it `inconclusive`.

## What an audit can miss

Keep these in mind even when the verdict is `acceptable`.

- **The sample can't find omitted sources.** It only picks from the lines that the client listed, so
  check in some other way that the inventory is complete.
- **The understated limit can miss a line that claims far too little.** A line is picked for what it
  claims, so the less it claims the less likely it is to be seen, and one of 0 kg is never sampled.
- A bill that's claimed twice isn't noticed.
- Another month's bill for the same amount, within the reporting period, is an error of 0 kg.
- An upper limit can be below `known`, since extra lines never move it.
- An error that's later overturned is no longer counted, and shows only in that line's findings.
- Members' names can look alike, so a report from a familiar name may be from someone else.

## Spellings

Two activities, or two clients' names, are the same if they differ only in case, in spaces around
them or in how an accent was typed. `i`, `I`, `İ` and `ı` count as one letter. The accent itself
counts, and so do spaces inside a name and invisible characters.

Units are compared in the same way, so `Mg` is the same as `mg`, except that the case of a letter
outside ASCII counts, and `İ` and `ı` are letters of their own.

## Other draws

An auditor may start an audit again, as when a client restates its inventory. But she could also do
that until a draw misses a bad line, so the report's `other_draws` tells the partner about the other
tries. It lists every other audit for which all of these are true when the report is issued:

- Its sample has been drawn, before or after this one's, whether or not it has a report.
- It has the same auditor and the same partner.
- Its reporting period shares at least one day with this one's.
- The two share a client's name, or their inventories claim exactly the same kilograms. Every name
  that an audit has had from its draw on counts, and they're compared as "Spellings" says.

Each item has that audit's `id`, its sample's `drawn_at`, and `errors`, which is how many of its
picked lines, of any kind, have an error as their latest finding. A pick that was never examined
isn't counted, so 0 doesn't mean that a draw was clean. The earliest draw comes first, and a tie
goes by `id`. The list is fixed when the report is issued, and changes none of its figures. It's
empty if there were none.

**The list misses** a draw from another account, for another partner or period, or with both another
name and another total.

## Routes

| Route | What it does |
|-|-|
| `POST /join`, `/login`, `/logout` | The first two take `name` and `password`, and give a bearer `token`. A new name with `@` in it gets 400, since the service can't confirm an address |
| `POST /audits` | Opens an audit, from `client`, `period` and `partner` |
| `GET /audits`, `/audits/:id` | Your audits, each with its `stage`: `planning`, `testing` or `reported` |
| `PATCH /audits/:id` | Corrects the client's name, at any stage. It takes only `client`, and gives the audit. A report that's already issued keeps the name that it had |
| `DELETE /audits/:id` | Discards an audit, until the draw |
| `PUT /audits/:id/inventory` | Replaces the inventory, until the draw. It takes `{"lines": […]}`, each with `document`, `activity`, `quantity`, `unit`, `period` and `factor` |
| `PUT /audits/:id/inventory.csv` | The same from CSV, with `from` and `to` in place of `period` |
| `GET /audits/:id/inventory` | The lines, each with its `number`, `claimed_kg` and `offset_kg`. From the draw on, that's where the line began in the draw |
| `GET /audits/:id/plan` | Tries the terms in its query, and saves nothing |
| `POST /audits/:id/sample` | Draws the sample, once, from `interval_kg` or the terms |
| `GET /audits/:id/sample` | The interval, the recorded start, any terms, and how many picks are unexamined |
| `GET /audits/:id/picks` | The lines to examine, each `large`, `random` or `extra`. `show` may be `unexamined` or `errors` |
| `POST /audits/:id/picks/:number/findings` | Records or corrects a finding, and gives any extra lines |
| `GET /audits/:id/picks/:number/findings` | Every finding on that line, oldest first |
| `POST`, `GET /audits/:id/report` | Issues the final report once every pick is examined, and reads it |
| `GET /healthz` | Says that the server is up |

Only the auditor writes. A list has `items` and `next`, which you pass back as `from`, and takes a
`limit` of up to 1,000.

A write that repeats an `Idempotency-Key` header within a day is done once, and gets the first
reply.

## Limits

- Texts are limited in bytes of UTF-8: 200 for a client or a document, 100 for an activity, 40 for a
  unit and 2,000 for a note. A letter such as `é` takes two, and a longer text gets 400.
- Quantities and kilograms have up to 3 decimal places, and factors have up to 8. An input with more
  gets 400.
- An inventory has at most 50,000 lines and 32 MiB. It can't claim more than a billion tonnes, and
  nor can a finding's evidence.
- A line has at most 100 findings. From its draw on, an audit has at most ten names that aren't the
  same. A write that would add one more gets 409.
- An auditor has at most 1,000 audits, with 500,000 lines and 100,000 findings among them. A write
  that would add more gets 409, even partway through an audit. These limits are for the life of an
  account, since a drawn audit is never removed.
- A member may use 120,000 idempotency keys in a day, and a write with one more gets 429.

## Upgrading from an earlier release

**Back up the data folder before you upgrade,** since an earlier release may not start on newer
data. This release opens the data of every earlier one, with these differences:

- A draw from before lines were shuffled laid them as they're listed, as its offsets show. It can
  miss an error that recurs by site or by month far more often than its confidence allows.
- A draw from before there were terms works like any other draw by interval, so its report's
  `conclusion` is `null`.
- A report from before the service looked for other draws has `null` as its `other_draws`.
- A client's name that was replaced before the service kept former names is lost, so `other_draws`
  can miss a draw that had it.
- An inventory's similar lines are settled when it's loaded, so an older one may tell `i` from `İ`.
- An older account that's named by an email address can log in and audit, but can't be named as a
  partner.

## What's proved

The proofs are about what's saved, and not about how a request is read or a reply is written. They
take the store and sign-in to work as their library says, and they take as given which spellings
count as the same. Those about the sample and the report are for data that only this server has
written, starting from an empty folder.

**The sample**

- Each line claims its quantity times its factor, to the nearest gram.
- A new draw lays every line once, end to end, in an order that's shuffled once and saved as it
  comes.
- A draw by terms saves those terms, and the interval that follows from them and the stored
  inventory's claim.
- The draw's start is one random number of grams under the interval, saved as it comes.
- The sample is exactly the lines that a point `start + k × interval` falls on. A line at least as
  large as the interval is always in it. A smaller line of n grams is picked by exactly n of the
  possible starts.

**Findings and extra lines**

- Missing evidence is an error, and supports none of the line's claim.
- Evidence that was seen is an error just when its quantity, unit, period or factor differs from the
  line's, or it reaches outside the reporting period. Each of those is saved as a fault. It supports
  its quantity times its factor, for the share of its days that are in the reporting period.
- An error adds the three largest unpicked lines of the same activity, or all that are left, unless
  it's a trivial error in an extra line. A line does that only once, and nothing else adds lines.

**The report**

- No report is saved until every pick has a finding, including every line that's at least as large
  as the interval. That's also checked when it's saved, by counting them.
- Its counts and known totals take each picked line once, by its latest finding.
- Its projection takes a large line's misstatement as it is, and applies a random line's share to
  one interval. Extra lines never move it.
- A new report has a conclusion just when its draw has terms. Its limits and its verdict are worked
  out as "The conclusion" says, from the values of R that the program holds.
- It never says `acceptable` while a limit or a known misstatement, in either direction, is above
  materiality. A limit is never below its projection, and extra lines never move it.
- A new report lists exactly the draws that "Other draws" describes, each once and in order, with
  the time of its draw and its count of errors.
- Whoever can read a report when it's issued can also see each audit that it lists.

**The record**

These four are also checked on every write:

- After the draw, no route changes or drops the draw, its terms, its inventory or a pick, and only
  extra lines are added to the picks.
- No finding or report is changed or dropped. Until the report, the auditor can still overrule a
  finding by recording a later one, and both are kept.
- An audit's period, people and `opened_at` never change.
- Only its auditor, who is the member that opened it, changes its client's name, inventory, sample,
  findings or report.

A correction of the name leaves the audit's stage, inventory, sample, picks and findings as they
were. It also leaves the name that's kept for a report that's already issued.

Once an audit is drawn, no correction stops its name from matching another audit's, even one that's
opened later. A name that was replaced before the draw isn't kept.

**Who can see it**

Only the members who are saved as an audit's auditor and partner can read its inventory, sample,
findings and report. The proof doesn't cover how many lines there are, which are picked, or whether
a sample, a finding or a report exists.

## What's only checked, on every write

The limits on a line's findings, an audit's names, and an auditor's audits, lines and findings
aren't proved. Each write is checked against them before it's saved.

## What's only tested

Tests, and no proof, show the following.

- Valid requests are accepted, bad terms are refused, and what's saved is the CSV or JSON that was
  sent.
- Replies show what's saved. That includes a report's `net_kg`, and the name that it was issued
  with. Generated audits are compared with a plain model, from the draw to the report that the
  partner reads, and so are the other draws in the reports of several audits.
- On simulated random numbers, each gram of the interval is as likely a start as any other, and each
  order of the lines is as likely as any other. No repeating pattern in an inventory ties its picks
  together.
- The projection averages to the true misstatement over all starts.
- A plan's figures are right.
- The program's values of R are those in the table, and each is the Poisson limit for its
  confidence.
- `acceptable` has the stated confidence. On two inventories with a material error, one of them
  listed by site, at most 5% of draws at 95 get that verdict.
- Activities, clients' names and units are compared as "Spellings" says.
- Whoever can sign up can be named as a partner, and the partner is the member whom the auditor
  named.
- Outsiders can't see the picks, or tell that an audit was drawn, found an error or was reported.
- The server copes with races, crashes, an inventory of 50,000 lines, and a report that lists 999
  other draws.
- Data from four earlier releases reads as it did, apart from the `null`s above. Its draws can be
  finished, and its clients' names can be corrected without changing a report.
- A repeat of each write gets the first reply, and its key takes little room.
- One member can't fill a server with 2 GB, even with all of her keys, and another can then record
  100,000 findings with theirs. Those tests are slow/greedy.stet and slow/keys.stet, which are run
  by hand. The 1.3 GB above is a little over what the first was measured to take.
