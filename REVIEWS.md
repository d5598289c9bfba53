# Reviews

The five bugs below have since been fixed, and renaming no longer hides a draw. A report keeps the
name that it was issued with. The other points for the owner stand.

## 2027-01-08, of commit 2fc4997

Three bugs were found, none of them in the draw, the projection or the limits.

### What was tried
All of it ran on the built server.

- README.md's walkthrough, and 396 random audits by terms. Their plans, picks, extra lines, totals,
  limits and verdicts agree with a separate model in exact fractions. Their reports read the same
  after a correction of the name and a kill.
- Odd CSV, JSON, dates, names and units, and cursors from another audit.
- Every route on an audit as the partner, an outsider and nobody. Repeated and reused keys. Draws
  that race with an upload, a correction and a discard.
- 50,000 lines, all picked and examined, with 5,000 errors and a kill partway. No acknowledged
  finding was lost or saved twice, and the report took 0.15 s.
- A data folder behind a link works. One that's in use, or whose journal is cut short, is refused.

### Bugs

**1. A Turkish name in capitals counts as another name, so an error adds no lines and a redraw isn't
listed.** Nothing warns of either.

- Input: load one line of 1,000 kg whose activity is `Elektrik`, and three of 10 kg whose activity is
  `ELEKTRİK`, which is the same word in capitals. Draw at 1,000 kg, which nearly always picks only
  line 1, and record that line as missing.
  - Right: three extra lines. NOTES.md says that activities are the same if they differ only in case.
  - Seen: `extra_lines` is empty, and the report is issued with those lines unexamined. `Isı` and
    `ISI` don't match either.
- Input: ann draws an audit of `Şişecam` with one line of 502 kg, and records it as missing. With the
  same partner and period she draws one of `ŞİŞECAM` with 503 kg, finds no error, and reports.
  - Right: `other_draws` lists the first, with 1 error. README.md says that case doesn't count.
  - Seen: `other_draws` is `[]`. With `Émile` and `ÉMILE`, the first draw is listed.

**2. One member can fill a server with 2 GB, and other auditors then can't save.** It takes a hostile
member about two minutes, within all of her limits.

- Input: start with `STET_MEMORY=2G`. Eve draws 1,001 lines and records 100 findings on each of 1,000.
  Each has its own `Idempotency-Key`, a `note` of 2,000 U+0001s, a `document` of 200 of them and a
  `unit` of 40 letters. She then loads and draws inventories of slow/greedy.stet's rows, 50,000 lines
  at a time, and 5,000 and then 500 when she's refused.
- Right: ann can still work. README.md says that one account takes up to about 1.3 GB, and that one
  member can't fill 2 GB.
- Seen: at 431,001 lines the server holds 1.5 GB, and ann's finding and her `POST /audits` get 507
  "there's no room to save it". They worked ten seconds later, and got 507 again after a restart.
  With no keys, the same findings and nearly 500,000 lines leave room for ann.

**3. A unit whose accent was typed another way is an error.**

- Input: load a line of 1,000 kg whose unit is `unité`, written with `e` and U+0301, and three more of
  the same activity that claim nothing. Draw, and record evidence that agrees in everything, with
  `unité` written with U+00E9. The two look the same.
- Right: no fault and no extra lines. NOTES.md compares units as it does activities, apart from the
  case of letters outside ASCII, and there it doesn't count how an accent was typed.
- Seen: `faults` is `["unit"]`, and three extra lines are added, which can't be taken back.

### For the owner to decide
Each of these was seen, and could hurt a user. The first seven are gaps that README.md or NOTES.md
names.

1. **Renaming hides a draw.** Ann drew "R" at 700 kg, found an error, and renamed it "Q". Her report
   on "R" at 701 kg has an empty `other_draws`, and she could then rename the first back.
2. **A report keeps a wrong name.** After a correction, the audit and its report name different
   clients. The ticket wants the new name wherever the audit is shown.
3. **Any document can overturn missing evidence.** A missing line was corrected with a document of
   another name. Its report shows 0 errors and 0 missing, and another report lists that draw with 0
   errors. Only that line's own findings show the change. SPEC.md allows no substitute line, so
   should a report count overturned errors?
4. **`Mg` agrees with `mg`.** A line in `mg` with evidence in `Mg`, a billion times as much, has no
   fault if the same factor is recorded, and the verdict is `acceptable`. So does `mWh` with `MWh`.
5. **A line of 0 kg isn't allowed for.** Beside one large line that agrees, the understated limit is
   0 and the verdict is `acceptable`, whatever that line really emitted.
6. **The limit on findings can strand an audit.** At an auditor's 100,000th finding, her last pick
   gets 409, and so does the report. Nobody else can take the audit over.
7. **Anyone can put a report in a partner's list.** A stranger signed up as `аnn`, with a Cyrillic
   `а`, and issued a clean report on "Acme" for pat. It's first in pat's list, and looks like ann's.
8. **Invisible differences split a name.** `natural gas` with a no-break space or two spaces inside
   it is another activity, as is `diesel` with U+200B after it, so an error adds none of those lines.
   A no-break space inside a client's name, or U+200B after it, keeps a draw out of `other_draws`.
9. **Some ordinary spreadsheets are refused, with a poor reason.** A quantity of `1.2E+05` "must be a
   number with at most 3 decimal places", though a factor of `2.5E-05` is read. A last row of only
   commas "isn't valid". So is an activity of 62 Russian characters, since the limit of 100 is in
   bytes, and neither the reply nor README.md gives it.

## 2027-01-08, a second review, of commit b075681

It looked where the first didn't, and found two more bugs. The code is the same, so the three above
are still open.

### What was tried
All of it ran on the built server.

- How often a materially wrong inventory is called `acceptable`, in the orders that a client would
  list it. 36,000 draws' starts are spread evenly, also with several callers and after restarts.
- Sign-up names, logging out and then restarting, and a login that repeats a key. Neither a password
  nor a token is in the data folder or the log.
- Uploads of up to 32 MiB: the longest fields, over 600 columns, deep nesting, 40 at once on a server
  with 2 GB, and a connection that's cut partway. None panicked or left part of an inventory.
- Data from the first release, with 600,000 lines, and a kill at nine moments of the first start. It
  all read the same. That release refuses to start on data whose terms it would lose.
- A journal that can't grow, ten kills during large uploads and findings, and a data folder that's
  replaced while in use. No acknowledged write was lost.
- 32 errors at once on similar lines, which added no line twice.

### Bugs

**1. An inventory that's listed by site or by month is called `acceptable` far more often than its
confidence allows.** Nothing warns the partner.

- Input: 60 shops each have 12 monthly `electricity` lines of 1,000 kg, listed shop by shop from
  January to December. Draw with `{"materiality_kg": 36000, "confidence": 95}`, which is 5% of the
  claim. Record any December line as missing, and every other line as it's claimed. So the inventory
  is overstated by 60,000 kg.
- Right: at most about 10 of 200 such audits say `acceptable`. README.md says that it means "at that
  confidence, the listed lines aren't materially misstated", and neither of its warnings is about
  the order of the lines.
- Seen: 174 of 200 say `acceptable`, with an upper limit of 36,000 kg. With the lines shuffled afresh
  for each audit, 2 of 400 do.
- The lines needn't be equal. Take 100 meters of 500 to 1,500 kg a month, each varying by up to 10%
  from month to month, and list them month by month. Eight meters have no evidence all year, which is
  7% to 9% of the claim, and the terms are again 5% at 95. On five such inventories, 190 of 500 audits
  say `acceptable`. With each inventory shuffled, 1 of 500 does.

**2. A partner who signs up with an email address can never be named in an audit.**

- Input: `POST /join` with the `name` `pat@firm.example`, which gets 200. Ann then sends
  `POST /audits` with `"partner": "pat@firm.example"`.
- Right: 201. NOTES.md says that the partner is another member, and this one can log in and open
  audits of her own. Neither it nor README.md rules out such a name.
- Seen: 400, "partner: must be a member's name", also after a restart. `pat@firm` gets the same, and
  `pat.smith` works. The sign-up's reply has `"unconfirmed": true`, but no route confirms or renames
  an account, so she needs a second one.

### For the owner to decide
Each of these was seen, and could hurt a user. README.md or NOTES.md gives the rule behind the first
six.

1. **A bill that's claimed twice passes.** Two identical lines of 1,000 kg for `Invoice 7` were both
   confirmed by that one invoice. With a materiality of 300 kg, the report has no error and says
   `acceptable`. Nothing points out that the lines, or their evidence, are the same.
2. **Another month's bill supports a line in full.** A January line with July's bill for the same
   quantity is a period error, but of 0 kg, and the verdict is `acceptable`. Recorded as missing, it
   would count for its whole claim.
3. **An upper limit can be below what's known.** Three extra lines were understated by 2,673 kg in
   all. The report gives that as `known`, beside an understated limit of 1,000 kg, and says
   `acceptable` at a materiality of 3,000 kg.
4. **One habit can turn a sample into the whole inventory.** With 3,000 similar lines in `l` and
   evidence in `litre`, a draw by interval grew from 30 picks to all 3,000, with 0 kg misstated. The
   report waits for every pick. Missing evidence does the same under terms with a `trivial_kg`.
5. **A draw for another partner or period stays hidden.** Ann found an error in a draw that named
   sam, and then reported the same client, period and inventory to pat as `acceptable`, with an
   empty `other_draws`. A first draw that's opened for the wrong year is left out too.
6. **One credit note refuses the whole inventory.** The auditor has to drop or net it, so she audits
   other lines than the client's.
7. **A damaged CSV can load with less in it.** Each of these gets 200, and only the reply's totals
   show it:
   - Rows of 500, 600 and 700 kg, of which the first and last have a bare ditto mark `"` as their
     `document`, load as one line of 700 kg.
   - A file that's cut short in its last factor, from `0.20705` to `0.`, gives that line 0 kg.
   - A factor of `2,5` is read as 2, if the header ends in a `note` column that the row leaves off.
