// The routes that lead the auditor through the picked lines, and record what each one's evidence
// shows.
import error
import json { Json }
import server/http { Created, Reply, Request, Response, SignedIn }
import server/verbs { Verbs }
import ./access { Viewer }
import ./emissions { Emissions, Kg }
import ./evidence { Evidence, Fault }
import ./inventory { Inventory, Line, LineNumber, index_of, number_of }
import ./inventory_routes { LineView, line_view }
import ./paging { Page, PageQuery, PageSize }
import ./repeats { Receipt }
import ./sampling { Pick }
import ./state { Finding, Note, Sample, State, database }
import ./widening

pub fn add_routes(edit router: http.Router<Text>) {
  router.read("GET /audits/:id/picks", list)
  router.write("POST /audits/:id/picks/:number/findings", record)
  router.read("GET /audits/:id/picks/:number/findings", history)
}

// `misstated_kg` is positive if the line claims too much.
data FindingView is Json {
  evidence: Evidence,
  note: Text,
  faults: List<Fault>,
  supported_kg: Emissions,
  misstated_kg: Kg,
  recorded_at: Moment,
}

fn finding_view(line: Line, finding: Finding) -> FindingView {
  FindingView {
    evidence: finding.evidence,
    note: finding.note,
    faults: finding.assessment.faults,
    supported_kg: finding.assessment.supported,
    misstated_kg: line.claimed - finding.assessment.supported,
    recorded_at: finding.recorded_at,
  }
}

// `because_of` is the number of the line whose error led to an extra one.
data PickView is Json { reason: Text, because_of: Int?, line: LineView, finding: FindingView? }

fn pick_view(
  inventory: Inventory,
  sample: Sample?,
  index: Size,
  pick: Pick,
  finding: Finding?,
) -> PickView {
  (reason, because_of): (Str, Int?) = match pick {
    :sampled(selection) => (selection.name, none)
    :extra(cause) => ("extra", some(number_of(cause)))
  }

  PickView {
    reason,
    because_of,
    line: line_view(inventory, sample, index),
    finding: finding.map(latest => finding_view(inventory.lines[index], latest)),
  }
}

type Filter = all | unexamined | errors

data PicksQuery is http.Query {
  show: Filter = :all,
  from: Text = "",
  limit: PageSize = paging.usual_size,
}

fn Filter.includes(self, finding: Finding?) -> Bool {
  match self {
    :all => true
    :unexamined => finding is none
    :errors => finding is some(latest) and latest.assessment.is_error()
  }
}

fn list(caller: SignedIn<Text>, request: Request, id: Str, query: PicksQuery) -> Page<PickView> {
  database.read(request, state => {
    viewer = access.viewer_for(state, caller, id)
    (inventory, sample) = (viewer.inventory(state), viewer.sample(state))
    page = state.picks.all().under(id).page(query.from, query.limit, ((_, index), pick) => {
      finding = viewer.latest_finding(state, index)
      if query.show.includes(finding) {
        pick_view(inventory, sample, index, pick, finding)
      } else {
        none
      }
    })

    paging.page_of(page)
  })
}

// A line that wasn't picked gets 404, so the auditor can't examine one in place of another.
fn picked_index(state: State, viewer: Viewer, number: LineNumber) -> Size {
  index = index_of(number)
  _ = error.found(state.picks.get((viewer.audit_id(), index)))
  index
}

data NewFinding is Json { evidence: Evidence, note: Note = "" }
data RecordedView is Json { finding: FindingView, extra_lines: List<LineView> }

fn record(
  caller: SignedIn<Text>,
  request: Request,
  id: Str,
  number: LineNumber,
  new: NewFinding,
) -> Response {
  kept = database.write(request, caller, (state, tx) => {
    auditor = access.auditor_for(state, tx, id)
    state.check_stage(id, :testing)
    index = picked_index(state, auditor, number)
    finding = assessed(state, auditor, index, new, tx.now)
    Created(save(edit state, auditor, index, finding)).respond()
  })

  repeats.reply_from_receipt(kept, caller, id, (state, viewer, receipt) => {
    recorded_view(state, viewer, index_of(number), receipt)
  })
}

fn assessed(state: State, auditor: Viewer, index: Size, new: NewFinding, now: Moment) -> Finding {
  inventory = auditor.inventory(state)
  assessment = evidence.assess(inventory.lines[index], new.evidence, auditor.audit(state).period)
    else fail error.bad_request("The evidence comes to over a billion tonnes.", code: "too_large")
  Finding { evidence: new.evidence, note: new.note, assessment, recorded_at: now }
}

// Saves a finding on a picked line, along with any extra lines that it calls for.
fn save(edit state: State, auditor: Viewer, index: Size, take finding: Finding) -> Receipt {
  (id, inventory) = (auditor.audit_id(), auditor.inventory(state))
  pick = state.picks.get((id, index)) else panic("the line was picked")
  sample = auditor.sample(state) else panic("an audit in testing has a sample")
  claimed = inventory.lines[index].claimed
  widens = widening.is_needed(pick, claimed, finding.assessment, sample.terms)

  state.add_finding(id, index, finding)
  extra = if widens { state.widen(id, inventory, index) } else { [] }
  Receipt { revision: state.findings.count_under((id, index)), extra }
}

fn recorded_view(state: State, viewer: Viewer, index: Size, receipt: Receipt) -> RecordedView {
  (inventory, sample) = (viewer.inventory(state), viewer.sample(state))
  stored = state.findings.get((viewer.audit_id(), index, receipt.revision))
    else panic("no finding is ever lost")
  RecordedView {
    finding: finding_view(inventory.lines[index], viewer.open(stored)),
    extra_lines: receipt.extra.map(added => line_view(inventory, sample, added)),
  }
}

// A line's findings, oldest first. The last is the one that counts.
fn history(
  caller: SignedIn<Text>,
  request: Request,
  id: Str,
  number: LineNumber,
  query: PageQuery,
) -> Page<FindingView> {
  database.read(request, state => {
    viewer = access.viewer_for(state, caller, id)
    index = picked_index(state, viewer, number)
    inventory = viewer.inventory(state)
    findings = state.findings.all().under((id, index))
    paging.page_of(
      findings.page(
        query.from,
        query.limit,
        (_, stored) => finding_view(inventory.lines[index], viewer.open(stored)),
      )
    )
  })
}
