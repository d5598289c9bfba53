// The routes that draw an audit's sample, and show how it was drawn.
import error
import json { Json }
import server/http { Created, Reply, Request, Response, SignedIn }
import server/verbs { Verbs }
import ./access { Viewer }
import ./emissions { Emissions, Kg }
import ./sampling { Interval, Plan }
import ./state { Sample, State, database }

pub fn add_routes(edit router: http.Router<Text>) {
  router.write("POST /audits/:id/sample", draw)
  router.read("GET /audits/:id/sample", show)
}

// `picked` counts lines, including extra ones.
pub data SampleView is Json {
  interval_kg: Emissions,
  start_kg: Emissions,
  drawn_at: Moment,
  picked: Int,
  unexamined: Int,
}

pub fn view(state: State, viewer: Viewer) -> SampleView {
  Sample { plan, drawn_at } = error.found(viewer.sample(state))
  SampleView {
    interval_kg: plan.interval,
    start_kg: plan.start,
    drawn_at,
    picked: state.picks.count_under(viewer.audit_id()),
    unexamined: state.unexamined_count(viewer.audit_id()),
  }
}

// It has no start, since an auditor who chose that would be choosing the lines.
data NewSample is Json { interval_kg: Interval }

fn draw(caller: SignedIn<Text>, request: Request, id: Str, new: NewSample) -> Response {
  database.write(request, caller, (state, tx) => {
    auditor = access.auditor_for(state, tx, id)
    state.check_stage(id, :planning)
    laid = auditor.inventory(state)
    if new.interval_kg > laid.total {
      fail error.conflict(
        "The interval is more than the inventory claims, so it might pick nothing.",
        code: "interval_too_large",
      )
    }

    plan = Plan { interval: new.interval_kg, start: Kg.units(Random.below(new.interval_kg.units)) }
    state.draw_sample(id, laid, Sample { plan, drawn_at: tx.now })
    Created(view(state, auditor)).respond()
  })
}

fn show(caller: SignedIn<Text>, request: Request, id: Str) -> SampleView {
  database.read(request, state => view(state, access.viewer_for(state, caller, id)))
}
