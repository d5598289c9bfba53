// What's true of the stored audits, whichever routes have run. `State.rules` has every change prove
// it. None of this runs, so it can read whole inventories and Private rows.
part of state

pub spec fn State.is_valid(self) -> Bool { @samples_are_exact() }

pub proof fn new_state_is_valid() { claim State {}.is_valid() }

// The sampled lines are just those that the recorded plan selects from the stored inventory.
spec fn State.samples_are_exact(self) -> Bool {
  every id: Text {
    every index: Size { @sampled_as(id, index) == @planned_as(id, index) }
  }
}

spec fn State.sampled_as(self, id: Str, index: Size) -> Selection? {
  if @picks.row((id, index)) is some(:sampled(selection)) { selection } else { none }
}

spec fn State.planned_as(self, id: Str, index: Size) -> Selection? {
  (try @sample_of(id)).plan.selection(try @line_at(id, index))
}

pub spec fn State.inventory_of(self, id: Str) -> Frozen<Inventory>? {
  (try @inventories.row(id)).read(private_rows.read_as(id))
}

pub spec fn State.line_at(self, id: Str, index: Size) -> Line? {
  (try @inventory_of(id)).lines.get(index)
}

pub spec fn State.sample_of(self, id: Str) -> Sample? {
  (try @samples.row(id)).read(private_rows.read_as(id))
}
