// The routes that plan and draw an audit's sample, and show how it was drawn.
import error
import json { Json }
import server/http { Created, Reply, Request, Response, SignedIn }
import server/verbs { Verbs }
import ./access { Viewer }
import ./confidence { Confidence }
import ./emissions { Emissions, Kg }
import ./inventory { Inventory }
import ./layout
import ./planning { Materiality, Terms, Workload }
import ./sampling { Interval, Draw }
import ./state { Sample, State, database }

pub fn add_routes(edit router: http.Router<Text>) {
  router.read("GET /audits/:id/plan", plan)
  router.write("POST /audits/:id/sample", draw_sample)
  router.read("GET /audits/:id/sample", show)
}

// `picked` counts lines, including extra ones. A draw that has no terms leaves them out.
pub data SampleView is Json {
  interval_kg: Emissions,
  start_kg: Emissions,
  materiality_kg: Materiality?,
  confidence: Confidence?,
  expected_kg: Emissions?,
  trivial_kg: Emissions?,
  drawn_at: Moment,
  picked: Int,
  unexamined: Int,
}

pub fn view(state: State, viewer: Viewer) -> SampleView {
  Sample { draw, drawn_at, terms } = error.found(viewer.sample(state))
  SampleView {
    interval_kg: draw.interval,
    start_kg: draw.start,
    materiality_kg: terms?.materiality,
    confidence: terms?.confidence,
    expected_kg: terms?.expected,
    trivial_kg: terms?.trivial,
    drawn_at,
    picked: state.picks.count_under(viewer.audit_id()),
    unexamined: state.unexamined_count(viewer.audit_id()),
  }
}

// It has no start or order, since an auditor who chose those would be choosing the lines.
data NewSample {
  interval_kg: Interval?,
  materiality_kg: Materiality?,
  confidence: Confidence?,
  expected_kg: Emissions?,
  trivial_kg: Emissions?,
}

NewSample is Json { null_is_none = false }

// What a draw's interval comes from.
type Basis = interval(Interval) | terms(Terms)

fn NewSample.basis(self) -> Basis {
  if @interval_kg is some(interval) {
    if (@materiality_kg, @confidence, @expected_kg, @trivial_kg) is not (none, none, none, none) {
      fail interval_with_terms()
    }

    return :interval(interval)
  }

  materiality = error.check_field("materiality_kg", @materiality_kg, "is needed")
  level = error.check_field("confidence", @confidence, "is needed")
  :terms(checked_terms(materiality, level, @expected_kg else 0, @trivial_kg else 0))
}

fn interval_with_terms() -> error.Error {
  error.bad_request("Give an interval or the terms, but not both.", code: "interval_with_terms")
}

// A draw and a plan refuse the same terms.
fn checked_terms(
  materiality: Materiality,
  level: Confidence,
  expected: Emissions,
  trivial: Emissions,
) -> Terms {
  error.check(
    10 * trivial.units <= materiality.units,
    "What's trivial is at most a tenth of materiality.",
    code: "trivial_too_large",
  )

  terms = Terms { materiality, confidence: level, expected, trivial }
  error.check(
    terms.widest_interval() is not none,
    "These terms give an interval of under one gram.",
    code: "interval_too_small",
  )

  terms
}

fn Basis.interval_for(self, claimed: Emissions) -> Interval {
  match self {
    :interval(interval) if interval <= claimed => interval
    :terms(terms) if terms.interval_for(claimed) is some(interval) => interval
    else => fail error.conflict(
      "The interval is more than the inventory claims, so it might pick nothing.",
      code: "interval_too_large",
    )
  }
}

// It reads `interval_kg` only to refuse it as a draw does, since a query ignores unknown names.
data PlanQuery {
  interval_kg: Interval?,
  materiality_kg: Materiality,
  confidence: Confidence,
  expected_kg: Emissions?,
  trivial_kg: Emissions?,
}

PlanQuery is http.Query { null_is_none = false }

fn PlanQuery.terms(self) -> Terms {
  if @interval_kg is not none { fail interval_with_terms() }
  checked_terms(@materiality_kg, @confidence, @expected_kg else 0, @trivial_kg else 0)
}

data PlanView is Json { interval_kg: Interval, large: Int, random: Int }

fn plan(caller: SignedIn<Text>, request: Request, id: Str, query: PlanQuery) -> PlanView {
  terms = query.terms()
  database.read(request, state => {
    inventory = access.viewer_for(state, caller, id).inventory(state)
    interval = Basis.terms(terms).interval_for(inventory.total)
    Workload { large, random } = planning.workload(inventory, interval)
    PlanView { interval_kg: interval, large, random }
  })
}

fn draw_sample(caller: SignedIn<Text>, request: Request, id: Str, new: NewSample) -> Response {
  database.write(request, caller, (state, tx) => {
    // It saves the first draw that it makes, for the interval or the terms that were asked for.
    claim random_draw.calls.size <= 1
    claim before State.draw_sample(_, _, _, sample) {
      new.asks_for(sample) and any random_draw(_, interval) returned made {
        interval == made.interval and made == sample.draw
      }
    }

    basis = new.basis()
    auditor = access.auditor_for(state, tx, id)
    state.check_stage(id, :planning)
    inventory = auditor.inventory(state)
    state.draw_sample(id, inventory, Sample {
      draw: random_draw(inventory, basis.interval_for(inventory.total)),
      drawn_at: tx.now,
      terms: if basis is :terms(terms) { terms } else { none },
    })

    Created(view(state, auditor)).respond()
  })
}

spec fn NewSample.asks_for(self, sample: Sample) -> Bool {
  terms = sample.terms else return @interval_kg == sample.draw.interval
  @interval_kg is none
    and @materiality_kg == terms.materiality
    and @confidence == terms.confidence
    and (@expected_kg else 0) == terms.expected
    and (@trivial_kg else 0) == terms.trivial
}

fn random_draw(inventory: Inventory, interval: Interval) -> Draw {
  // The order and the start are each drawn once, and used as they come.
  claim result.interval == interval and result.lays_out(inventory)
  claim layout.random_order.calls.size == 1 and random_start.calls.size == 1
  claim any layout.random_order(_) returned order {
    result.offsets is some(offsets) and layout.is_end_to_end(inventory, order, offsets)
  }

  claim any random_start(under) returned start { under == interval and start == result.start }

  offsets = layout.offsets_in(inventory, layout.random_order(inventory.lines.size))
  Draw { interval, start: random_start(interval), offsets: Frozen.of(offsets) }
}

fn random_start(interval: Interval) -> Emissions {
  // It's the first random number, used as it comes, so each gram is as likely as any other.
  claim result < interval and Random.below.calls.size == 1
  claim any Random.below(grams) returned start { grams == interval.units and start == result.units }

  Kg.units(Random.below(interval.units))
}

fn show(caller: SignedIn<Text>, request: Request, id: Str) -> SampleView {
  database.read(request, state => view(state, access.viewer_for(state, caller, id)))
}
