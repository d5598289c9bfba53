# Notes

## Open questions
None.

## What must always hold
1. Every kilogram has the same chance of being picked. The order in which a client lists its lines
   makes no difference to which are likely to be sampled together, and anyone can redo the picks
   from the recorded start, interval and offsets.
2. A line at least as large as the interval is always examined before the partner gets a report.
3. A sample is drawn once, and its interval follows from its terms, if it has any. After that nobody
   changes the terms or the inventory, drops or swaps a pick, or discards the audit.
4. Missing evidence counts as an error for the line's whole claim, and never earns a substitute.
5. An error widens testing among similar lines, unless it's in an extra line whose evidence was seen
   and is misstated by less than `trivial_kg`. Extra lines never move the projection or an upper
   limit, and a limit is never below its projection.
6. A report never says `acceptable` while a limit or a known misstatement, in either direction, is
   above materiality.
7. No finding is ever lost, and a report never changes once the partner has it.
8. Only an audit's auditor can change it or correct its client's name, and only they and its partner
   can see it. A report tells nobody anything about an audit that they can't see.
9. A newly issued report lists every other draw that meets README.md's rule, each once, and no
   others. No correction of a name after a draw keeps that draw out of it.
10. A correction of the name changes nothing else: not the audit's period, people, stage, inventory,
    sample, picks or findings.
11. Nothing that one member stores stops another from saving, on a server with 2 GB.

## Other rules
- A negative line, such as a credit note, is refused. One bad line refuses the whole inventory.
- Lines are numbered from 1 in the order given, and are always listed by number. Until the draw,
  their offsets follow that order too.
- A CSV needs a header with all seven columns, even if it has no rows. Other columns are ignored,
  but no two may have the same name.
- Of two similar lines of the same size, the one with the lower number is added first.
- In activities and clients' names, a dot above an i never counts, even beside another accent.
- In a unit, a letter with an accent is outside ASCII however it was typed, so `UNITÉ` isn't
  `unité`. Signs that Unicode takes for a letter, such as those for the ohm and the kelvin, are that
  letter.
- A correction of the name is saved as typed, even if it differs only in case or spaces.
- The name at the draw is the first of an audit's ten. They go on counting after its report, and
  going back to one of them is always allowed.
- The start may be 0, and a point on a boundary belongs to the line that begins there. The interval
  can't be more than the inventory claims.
- A draw's terms stand beside `interval_kg` in its sample, and are left out if it has none. A term
  that's sent as `null`, or empty in a query, is a bad one.
- Bad terms or a bad name get their 400 before any 403, 404 or 409.
- A plan only tries terms, so `interval_kg` gets 400 there even alone. It ignores a parameter that
  it doesn't know.
- The auditor judges which document is evidence for a line, so its name is recorded but not
  compared.
- Units aren't converted. A finding's factor is for the finding's own unit. Where the client rightly
  converted a document or split it between lines, record it as converted or split.
- Each finding is judged trivial or not by itself, so a second trivial error on a line adds no lines
  either. An error that changes no kilograms, such as a wrong unit, can be trivial too.
- The upper limits use the interval that was drawn, also when it was lowered to the inventory's
  claim.
- The projection isn't capped, so it can be more than the small lines claim. The report gives what
  they claim beside it, and counts the lines of 0 kg.
- The partner is another member, and can follow the audit from the start. Accounts can't be deleted.
- A refused write doesn't use up its `Idempotency-Key`.
