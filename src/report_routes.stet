// The routes by which the auditor issues a report, and the partner reads it.
import error
import json { Json, RawJson }
import server/http { Request, Response, SignedIn }
import server/saved_state { Tx }
import server/verbs { Verbs }
import ./access { Viewer }
import ./audits { AuditView }
import ./conclusion { Conclusion, Verdict }
import ./emissions { Emissions }
import ./inventory { Inventory, number_of }
import ./misstatements { Misstatement, Outcome }
import ./other_draws
import ./repeats
import ./report { OtherDraw, Report, Tally }
import ./sample_routes { SampleView }
import ./state { State, database }

pub fn add_routes(edit router: http.Router<Text>) {
  router.write("POST /audits/:id/report", issue)
  router.read("GET /audits/:id/report", show)
}

fn issue(caller: SignedIn<Text>, request: Request, id: Str) -> Response {
  kept = database.write(request, caller, (state, tx) => {
    auditor = access.auditor_for(state, tx, id)
    state.check_stage(id, :testing)
    state.add_report(id, compile(state, tx, auditor))
    http.empty(201)
  })

  repeats.reply_from_rows(kept, caller, id, view)
}

fn compile(state: State, tx: Tx, viewer: Viewer) -> Report {
  claim if succeeds and state.inventory_of(viewer.audit_id()) is not none {
    state.is_true_report(viewer.audit_id(), result)
  }

  claim if succeeds { state.is_prudent_report(viewer.audit_id(), result) }
  claim if succeeds and state.role(tx.user_id, viewer.audit_id()) == :auditor {
    result.other_draws is some(listed)
      and state.are_other_draws(viewer.audit_id(), listed)
      and state.readers_can_see(viewer.audit_id(), listed)
  }

  claim if succeeds {
    every index: Size {
      state.picks.row((viewer.audit_id(), index)) is none
        or state.latest_finding(viewer.audit_id(), index) is not none
    }
  }

  inventory = viewer.inventory(state)
  sample = viewer.sample(state) else panic("an audit in testing has a sample")
  examined = outcomes(state, viewer, inventory)
  others = other_draws.find(state, tx, viewer)
  report.compile(inventory, sample.draw.interval, sample.terms, examined, others, tx.now)
}

// Fails unless every picked line has been examined.
fn outcomes(state: State, viewer: Viewer, inventory: Inventory) -> List<Outcome> {
  claim if succeeds { state.are_outcomes(viewer.audit_id(), inventory, result) }
  claim succeeds == every index: Size {
    state.picks.row((viewer.audit_id(), index)) is none
      or state.latest_finding(viewer.audit_id(), index) is not none
  }

  keys = state.picks.keys_in(:under(viewer.audit_id()))
  prove state.are_pick_keys(viewer.audit_id(), keys)
  var found = List<Outcome>()
  for done, key in keys {
    invariant found.size == done
    invariant every i in 0..done { state.is_outcome(keys[i], inventory, found[i]) }

    (_, index) = key
    finding = viewer.latest_finding(state, index)
      else fail error.conflict("Line {number_of(index)} hasn't been examined.", code: "unexamined")
    found.push(Outcome {
      pick: state.picks.get(key) else panic("its key was just listed"),
      claimed: inventory.lines[index].claimed,
      assessment: finding.assessment,
    })
  }

  found
}

fn show(caller: SignedIn<Text>, request: Request, id: Str) -> ReportView {
  database.read(request, state => view(state, access.viewer_for(state, caller, id)))
}

// `net_kg` is positive if the inventory claims too much.
data MisstatementView is Json { overstated_kg: RawJson, understated_kg: RawJson, net_kg: RawJson }

data TallyView is Json {
  examined: Int,
  errors: Int,
  missing_evidence: Int,
  known: MisstatementView,
}

// It has no net, since each direction has a limit of its own.
data LimitView is Json { overstated_kg: RawJson, understated_kg: RawJson }
data ConclusionView is Json { upper_limit: LimitView, verdict: Verdict }

data OtherDrawView is Json { id: Text, drawn_at: Moment, errors: Int }

data ReportView {
  known: MisstatementView,
  projected: MisstatementView,
  conclusion: ConclusionView?,
  large: TallyView,
  random: TallyView,
  extra: TallyView,
  small_lines_claim_kg: Emissions,
  lines_claiming_nothing: Int,
  other_draws: List<OtherDrawView>?,
  issued_at: Moment,
  audit: AuditView,
  sample: SampleView,
}

ReportView is Json { writes_null = true }

fn view(state: State, viewer: Viewer) -> ReportView {
  issued = error.found(viewer.report(state))
  ReportView {
    known: misstatement_view(issued.known),
    projected: misstatement_view(issued.projected),
    conclusion: issued.conclusion.map(conclusion_view),
    large: tally_view(issued.large),
    random: tally_view(issued.random),
    extra: tally_view(issued.extra),
    small_lines_claim_kg: issued.small_lines_claim,
    lines_claiming_nothing: issued.lines_claiming_nothing,
    other_draws: issued.other_draws.map(draws => draws.map(other_draw_view)),
    issued_at: issued.issued_at,
    audit: AuditView {
      ..audits.view(state, viewer),
      client: viewer.audit(state).client_in_report(),
    },
    sample: sample_routes.view(state, viewer),
  }
}

fn conclusion_view(concluded: Conclusion) -> ConclusionView {
  Misstatement { overstated, understated } = concluded.upper_limit
  ConclusionView {
    upper_limit: LimitView {
      overstated_kg: kilograms(overstated),
      understated_kg: kilograms(understated),
    },
    verdict: concluded.verdict,
  }
}

fn other_draw_view(draw: OtherDraw) -> OtherDrawView {
  OtherDraw { id, drawn_at, errors } = draw
  OtherDrawView { id, drawn_at, errors }
}

fn tally_view(tally: Tally) -> TallyView {
  Tally { examined, errors, missing_evidence, known } = tally
  TallyView { examined, errors, missing_evidence, known: misstatement_view(known) }
}

fn misstatement_view(misstatement: Misstatement) -> MisstatementView {
  Misstatement { overstated, understated } = misstatement
  MisstatementView {
    overstated_kg: kilograms(overstated),
    understated_kg: kilograms(understated),
    net_kg: kilograms(overstated - understated),
  }
}

// Writes a total as every other amount is written, though it may be too large for a Decimal.
fn kilograms(grams: i128) -> RawJson {
  sign = if grams < 0 { "-" } else { "" }
  number = "{sign}{grams.abs() / 1_000}.{Int(grams.abs() % 1_000).zero_pad(3)}"
  RawJson.read_json(number) else panic("a number is JSON")
}
