// The routes that lead the auditor through the picked lines.
import json { Json }
import server/http { Request, SignedIn }
import server/verbs { Verbs }
import ./access
import ./inventory { Inventory }
import ./inventory_routes { LineView, line_view }
import ./paging { Page, PageQuery }
import ./sampling { Selection }
import ./state { database }

pub fn add_routes(edit router: http.Router<Text>) { router.read("GET /audits/:id/picks", list) }

data PickView is Json { reason: Text, line: LineView }

fn view(laid: Inventory, index: Size, selection: Selection) -> PickView {
  PickView { reason: selection.name, line: line_view(laid, index) }
}

fn list(caller: SignedIn<Text>, request: Request, id: Str, query: PageQuery) -> Page<PickView> {
  database.read(request, state => {
    laid = access.viewer_for(state, caller, id).inventory(state)
    picks = state.picks.all().under(id)
    paging.page_of(
      picks.page(query.from, query.limit, ((_, index), selection) => view(laid, index, selection))
    )
  })
}
