// Finds the draws that a report has to tell the partner about. An auditor may start an audit again,
// but mustn't be able to hide the first try.
import server/saved_state { Tx }
import ./access { Viewer }
import ./report { OtherDraw }
import ./state { FindingKey, State }

// The earliest draw comes first.
pub fn find(state: State, tx: Tx, auditor: Viewer) -> List<OtherDraw> {
  claim succeeds
  claim if succeeds and state.role(tx.user_id, auditor.audit_id()) == :auditor {
    state.are_other_draws(auditor.audit_id(), result)
  }

  claim if succeeds { state.readers_can_see(auditor.audit_id(), result) }

  id = auditor.audit_id()
  candidates = state.audits_by(tx.user_id)
  var found = List<OtherDraw>()
  for done, other_id in candidates {
    invariant every item in found {
      state.is_other_draw(id, item.id)
        and state.describes_draw(item)
        and candidates[..done].has(item.id)
    }

    invariant every i in 0..done {
      if state.is_other_draw(id, candidates[i]) {
        any item in found { item.id == candidates[i] }
      }
    }

    invariant found.all_distinct(item => item.id)

    if other_id == id or not state.has_same_people(id, other_id) { continue }
    other = access.auditor_for(state, tx, other_id)
    sample = other.sample(state) else continue
    if is_same_subject(state, auditor, other) {
      errors = error_count(state, other)
      found.push(OtherDraw { id: other_id, drawn_at: sample.drawn_at, errors })
    }
  }

  found.sort_by(draw => (draw.drawn_at, draw.id[..]))
  prove every item in found {
    state.is_other_draw(id, item.id) and state.describes_draw(item)
  }

  prove found.all_distinct(item => item.id)
  prove if state.role(tx.user_id, id) == :auditor {
    every other: Text {
      if state.is_other_draw(id, other) { candidates.has(other) }
    }
  }

  prove every i in 0..candidates.size {
    if state.is_other_draw(id, candidates[i]) {
      any item in found { item.id == candidates[i] }
    }
  }

  found
}

// A restated inventory keeps its client's name, and a renamed client keeps its total.
fn is_same_subject(state: State, one: Viewer, other: Viewer) -> Bool {
  claim result == state.subjects_match(one.audit_id(), other.audit_id())

  (ours, theirs) = (one.audit(state), other.audit(state))
  ours.period.days_within(theirs.period) > 0
    and (one.inventory(state).total == other.inventory(state).total
      or ours.shares_name_with(theirs))
}

// It goes through the findings and not the picks, of which an auditor may have five times as many.
fn error_count(state: State, viewer: Viewer) -> Size {
  claim state.is_error_count(viewer.audit_id(), result)

  errors = state.findings.keys_in(:under(viewer.audit_id()))
    .filter(key => is_standing_error(state, viewer, key))
  prove errors.all_distinct(key => key) and every key: FindingKey {
    errors.has(key) == (key.0 == viewer.audit_id() and state.is_latest_error(key))
  }

  errors.size
}

fn is_standing_error(state: State, viewer: Viewer, key: FindingKey) -> Bool {
  claim if key.0 == viewer.audit_id() { result == state.is_latest_error(key) }

  (id, index, revision) = key
  revision == state.findings.count_under((id, index))
    and state.findings.get(key) is some(stored)
    and viewer.open(stored).assessment.is_error()
}
