# Reviews

## 2027-01-08, of commit 2fc4997

Three bugs were found, none of them in the draw, the projection or the limits.

### What was tried
All of it ran on the built server.

- README.md's walkthrough, and 396 random audits by terms. Their plans, picks, extra lines, totals,
  limits and verdicts agree with a separate model in exact fractions. Their reports read the same
  after a correction of the name and a kill.
- Odd CSV, JSON, dates, names and units, and cursors from another audit.
- Every route on an audit as the partner, an outsider and nobody. Repeated and reused keys. Draws
  that race with an upload, a correction and a discard.
- 50,000 lines, all picked and examined, with 5,000 errors and a kill partway. No acknowledged
  finding was lost or saved twice, and the report took 0.15 s.
- A data folder behind a link works. One that's in use, or whose journal is cut short, is refused.

### Bugs

**1. A Turkish name in capitals counts as another name, so an error adds no lines and a redraw isn't
listed.** Nothing warns of either.

- Input: load one line of 1,000 kg whose activity is `Elektrik`, and three of 10 kg whose activity is
  `ELEKTRİK`, which is the same word in capitals. Draw at 1,000 kg, which nearly always picks only
  line 1, and record that line as missing.
  - Right: three extra lines. NOTES.md says that activities are the same if they differ only in case.
  - Seen: `extra_lines` is empty, and the report is issued with those lines unexamined. `Isı` and
    `ISI` don't match either.
- Input: ann draws an audit of `Şişecam` with one line of 502 kg, and records it as missing. With the
  same partner and period she draws one of `ŞİŞECAM` with 503 kg, finds no error, and reports.
  - Right: `other_draws` lists the first, with 1 error. README.md says that case doesn't count.
  - Seen: `other_draws` is `[]`. With `Émile` and `ÉMILE`, the first draw is listed.

**2. One member can fill a server with 2 GB, and other auditors then can't save.** It takes a hostile
member about two minutes, within all of her limits.

- Input: start with `STET_MEMORY=2G`. Eve draws 1,001 lines and records 100 findings on each of 1,000.
  Each has its own `Idempotency-Key`, a `note` of 2,000 U+0001s, a `document` of 200 of them and a
  `unit` of 40 letters. She then loads and draws inventories of slow/greedy.stet's rows, 50,000 lines
  at a time, and 5,000 and then 500 when she's refused.
- Right: ann can still work. README.md says that one account takes up to about 1.3 GB, and that one
  member can't fill 2 GB.
- Seen: at 431,001 lines the server holds 1.5 GB, and ann's finding and her `POST /audits` get 507
  "there's no room to save it". They worked ten seconds later, and got 507 again after a restart.
  With no keys, the same findings and nearly 500,000 lines leave room for ann.

**3. A unit whose accent was typed another way is an error.**

- Input: load a line of 1,000 kg whose unit is `unité`, written with `e` and U+0301, and three more of
  the same activity that claim nothing. Draw, and record evidence that agrees in everything, with
  `unité` written with U+00E9. The two look the same.
- Right: no fault and no extra lines. NOTES.md compares units as it does activities, apart from the
  case of letters outside ASCII, and there it doesn't count how an accent was typed.
- Seen: `faults` is `["unit"]`, and three extra lines are added, which can't be taken back.

### For the owner to decide
Each of these was seen, and could hurt a user. The first seven are gaps that README.md or NOTES.md
names.

1. **Renaming hides a draw.** Ann drew "R" at 700 kg, found an error, and renamed it "Q". Her report
   on "R" at 701 kg has an empty `other_draws`, and she could then rename the first back.
2. **A report keeps a wrong name.** After a correction, the audit and its report name different
   clients. The ticket wants the new name wherever the audit is shown.
3. **Any document can overturn missing evidence.** A missing line was corrected with a document of
   another name. Its report shows 0 errors and 0 missing, and another report lists that draw with 0
   errors. Only that line's own findings show the change. SPEC.md allows no substitute line, so
   should a report count overturned errors?
4. **`Mg` agrees with `mg`.** A line in `mg` with evidence in `Mg`, a billion times as much, has no
   fault if the same factor is recorded, and the verdict is `acceptable`. So does `mWh` with `MWh`.
5. **A line of 0 kg isn't allowed for.** Beside one large line that agrees, the understated limit is
   0 and the verdict is `acceptable`, whatever that line really emitted.
6. **The limit on findings can strand an audit.** At an auditor's 100,000th finding, her last pick
   gets 409, and so does the report. Nobody else can take the audit over.
7. **Anyone can put a report in a partner's list.** A stranger signed up as `аnn`, with a Cyrillic
   `а`, and issued a clean report on "Acme" for pat. It's first in pat's list, and looks like ann's.
8. **Invisible differences split a name.** `natural gas` with a no-break space or two spaces inside
   it is another activity, as is `diesel` with U+200B after it, so an error adds none of those lines.
   A no-break space inside a client's name, or U+200B after it, keeps a draw out of `other_draws`.
9. **Some ordinary spreadsheets are refused, with a poor reason.** A quantity of `1.2E+05` "must be a
   number with at most 3 decimal places", though a factor of `2.5E-05` is read. A last row of only
   commas "isn't valid". So is an activity of 62 Russian characters, since the limit of 100 is in
   bytes, and neither the reply nor README.md gives it.
