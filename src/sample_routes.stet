// The routes that draw an audit's sample, and show how it was drawn.
import error
import json { Json }
import server/http { Created, Reply, Request, Response, SignedIn }
import server/verbs { Verbs }
import ./access { Viewer }
import ./emissions { Emissions, Kg }
import ./sampling { Interval, Plan }
import ./state { Sample, State, database }

pub fn add_routes(edit router: http.Router<Text>) {
  router.write("POST /audits/:id/sample", draw)
  router.read("GET /audits/:id/sample", show)
}

// `picked` counts lines, including extra ones.
pub data SampleView is Json {
  interval_kg: Emissions,
  start_kg: Emissions,
  drawn_at: Moment,
  picked: Int,
  unexamined: Int,
}

pub fn view(state: State, viewer: Viewer) -> SampleView {
  Sample { plan, drawn_at } = error.found(viewer.sample(state))
  SampleView {
    interval_kg: plan.interval,
    start_kg: plan.start,
    drawn_at,
    picked: state.picks.count_under(viewer.audit_id()),
    unexamined: state.unexamined_count(viewer.audit_id()),
  }
}

// It has no start, since an auditor who chose that would be choosing the lines.
data NewSample is Json { interval_kg: Interval }

fn draw(caller: SignedIn<Text>, request: Request, id: Str, new: NewSample) -> Response {
  database.write(request, caller, (state, tx) => {
    // It saves the first plan that it draws, for the interval that was asked for.
    claim random_plan.calls.size <= 1
    claim before State.draw_sample(_, _, _, sample) {
      any random_plan(interval) returned plan {
        interval == new.interval_kg and plan == sample.plan
      }
    }

    auditor = access.auditor_for(state, tx, id)
    state.check_stage(id, :planning)
    laid = auditor.inventory(state)
    if new.interval_kg > laid.total {
      fail error.conflict(
        "The interval is more than the inventory claims, so it might pick nothing.",
        code: "interval_too_large",
      )
    }

    state.draw_sample(id, laid, Sample { plan: random_plan(new.interval_kg), drawn_at: tx.now })
    Created(view(state, auditor)).respond()
  })
}

fn random_plan(interval: Interval) -> Plan {
  // The start is the first random number, used as it comes, so each gram is as likely as any other.
  claim result.interval == interval and Random.below.calls.size == 1
  claim any Random.below(grams) returned start {
    grams == interval.units and start == result.start.units
  }

  Plan { interval, start: Kg.units(Random.below(interval.units)) }
}

fn show(caller: SignedIn<Text>, request: Request, id: Str) -> SampleView {
  database.read(request, state => view(state, access.viewer_for(state, caller, id)))
}
