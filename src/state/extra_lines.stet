// The extra lines that an error adds to the picks.
part of state

// Picks extra lines for an error in the line at `cause`, and returns their indexes. A line does
// this only once, however often its finding is corrected.
pub fn State.widen(edit self, id: Str, inventory: Inventory, cause: Size) -> List<Size> {
  // It adds the lines that it returns, and changes no other pick.
  claim adds_extra(old @picks, @picks, id, cause, result)
  claim every index in result { widening.is_similar(inventory, cause, index) }

  claim if has_extra(old @picks, id, cause) {
    result.is_empty()
  } else {
    is_widened(@picks, id, inventory, cause, result)
  }

  if @picks.count_by(it => it.cause, (id, cause)) > 0 { return [] }

  picked = Set.of(@picks.all().under(id).keys().map(((_, index)) => index))
  prove every index: Size { picked.has(index) == (@picks.row((id, index)) is not none) }
  prove every index: Size { @picks.row((id, index)) != :extra(cause) }
  extra = widening.extra_lines(inventory, cause, picked)
  for done, index in extra {
    invariant adds_extra(old @picks, @picks, id, cause, extra[..done])

    @picks.insert((id, index), :extra(cause))
  }

  extra
}

spec fn adds_extra(before: Picks, after: Picks, id: Text, cause: Size, indexes: [Size]) -> Bool {
  every key: (Text, Size) {
    if key.0 == id and indexes.has(key.1) {
      before.row(key) is none and after.row(key) == :extra(cause)
    } else {
      after.row(key) == before.row(key)
    }
  }
}

spec fn has_extra(picks: Picks, id: Text, cause: Size) -> Bool {
  any index: Size { picks.row((id, index)) == :extra(cause) }
}

// These are all of the extra lines for the one at `cause`. There are three, or fewer if no similar
// line is left, and none that's left should have come before them.
spec fn is_widened(
  picks: Picks,
  id: Text,
  inventory: Inventory,
  cause: Size,
  extra: [Size],
) -> Bool {
  opaque
  extra.size <= 3
    and every index in extra { extra.count(other => other == index) == 1 }
    and every index: Size {
      (picks.row((id, index)) == :extra(cause)) == extra.has(index)
    }
    and every left: Size {
      if widening.is_similar(inventory, cause, left) and picks.row((id, left)) is none {
        extra.size == 3 and every index in extra { widening.comes_first(inventory, index, left) }
      }
    }
}

fn extra_line_rules(before: State, after: State, tx: Tx) {
  if not tx.skips_proof {
    proved require only_errors_widen(before, after)
    proved require every_error_widens(before, after)
  }
}

// A new extra line comes with a new error that isn't trivial, in a similar line which had added
// none before.
spec fn only_errors_widen(before: State, after: State) -> Bool {
  every id: Text {
    every index: Size {
      if before.picks.row((id, index)) is none
          and after.picks.row((id, index)) is some(:extra(cause)) {
        any revision: Int { calls_for_widening(before, after, (id, cause, revision)) }
          and not has_extra(before.picks, id, cause)
          and before.inventory_of(id) is some(inventory)
          and widening.is_similar(inventory, cause, index)
      }
    }
  }
}

// An error is saved along with its extra lines, unless it's trivial or an earlier error in that
// line added them.
spec fn every_error_widens(before: State, after: State) -> Bool {
  every key: FindingKey {
    (id, cause, _) = key
    if calls_for_widening(before, after, key) and not has_extra(before.picks, id, cause) {
      before.inventory_of(id) is some(inventory)
        and any extra: List<Size> { is_widened(after.picks, id, inventory, cause, extra) }
    }
  }
}

spec fn calls_for_widening(before: State, after: State, key: FindingKey) -> Bool {
  before.findings.row(key) is none
    and after.finding_at(key) is some(finding)
    and finding.assessment.is_error()
    and not before.is_trivial(key.0, key.1, finding)
}

// It's in an extra line, whose evidence was seen and is within the draw's trivial amount either
// way.
spec fn State.is_trivial(self, id: AuditId, index: Size, finding: Finding) -> Bool {
  @picks.row((id, index)) is some(:extra(_))
    and finding.evidence is :seen(_)
    and @sample_of(id)?.terms is some(terms)
    and @line_at(id, index) is some(line)
    and -terms.trivial.units
      < line.claimed.units - finding.assessment.supported.units
      < terms.trivial.units
}
