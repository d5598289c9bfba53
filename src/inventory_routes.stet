// The routes that load an audit's inventory and list its lines.
import error
import json { Json }
import server/http { Request, Response, SignedIn }
import server/private_rows { Private }
import server/verbs { Verbs }
import ./access
import ./emissions { Emissions, Factor, Quantity }
import ./inventory { Entry, Inventory, LineNumber, check_size, index_of, number_of }
import ./inventory_csv
import ./layout
import ./paging { Page, PageSize }
import ./period { Period }
import ./state { Sample, database }

pub fn add_routes(edit router: http.Router<Text>) {
  router.with(http.Options { max_body: 32 << 20, cpu: 5s }, group => {
    group.write("PUT /audits/:id/inventory", load_json)
    group.write("PUT /audits/:id/inventory.csv", load_csv)
  })

  router.read("GET /audits/:id/inventory", list)
}

data NewInventory is Json { lines: List<Entry> }
data Loaded is Json { lines: Int, claimed_kg: Emissions }

fn load_json(caller: SignedIn<Text>, request: Request, id: Str, new: NewInventory) -> Response {
  replace_inventory(caller, request, id, request.compute(() => checked_inventory(new.lines)))
}

fn load_csv(caller: SignedIn<Text>, request: Request, id: Str, file: http.Body) -> Response {
  inventory = request.compute(() => checked_inventory(inventory_csv.entries_in(file.bytes)))
  replace_inventory(caller, request, id, inventory)
}

fn checked_inventory(entries: [Entry]) -> Frozen<Inventory> {
  check_size(entries.size)
  Frozen.of(Inventory.of(entries)) catch e {
    fail error.bad_request(
      "Line {number_of(e.index)} takes the inventory over a billion tonnes.",
      code: "too_large",
    )
  }
}

// Replaces the whole inventory, so a file that's sent twice isn't counted twice.
fn replace_inventory(
  caller: SignedIn<Text>,
  request: Request,
  id: Str,
  inventory: Frozen<Inventory>,
) -> Response {
  database.write(request, caller, (state, tx) => {
    _ = access.auditor_for(state, tx, id)
    state.check_stage(id, :planning)
    state.inventories.put(id, Private(id, inventory))
    http.json_of(200, Loaded { lines: inventory.lines.size, claimed_kg: inventory.total })
  })
}

pub data LineView {
  number: Int,
  document: Text,
  activity: Text,
  quantity: Quantity,
  unit: Text,
  period: Period,
  factor: Factor,
  claimed_kg: Emissions,
  offset_kg: Emissions,
}

pub LineView is Json

pub fn line_view(inventory: Inventory, sample: Sample?, index: Size) -> LineView {
  span = layout.span_of(inventory, sample?.draw.offsets, index) else panic("a draw lays every line")
  Entry { document, activity, quantity, unit, period, factor } = inventory.lines[index].entry
  LineView {
    number: number_of(index),
    document,
    activity,
    quantity,
    unit,
    period,
    factor,
    claimed_kg: span.claimed,
    offset_kg: span.offset,
  }
}

data LinesQuery is http.Query { from: LineNumber = 1, limit: PageSize = paging.usual_size }

fn list(caller: SignedIn<Text>, request: Request, id: Str, query: LinesQuery) -> Page<LineView> {
  database.read(request, state => {
    viewer = access.viewer_for(state, caller, id)
    (inventory, sample) = (viewer.inventory(state), viewer.sample(state))
    first = index_of(query.from)
    end = min(first + query.limit, inventory.lines.size)
    var items = List<LineView>()
    for index in first..end { items.push(line_view(inventory, sample, index)) }
    Page { items, next: if end < inventory.lines.size { "{number_of(end)}" } else { none } }
  })
}
