// An audit's draw, and the lines that it picks.
part of state

// It has no terms if the auditor gave the interval herself.
pub data Sample { draw: Draw, drawn_at: Moment, terms: Terms? = none }
pub Sample is store.Row { draw as "plan" }

pub data PickIndexes { cause: store.Index<(Text, Size)> }

pub PickIndexes is store.Indexes<(Text, Size), Pick> {
  fn add_keys(edit self, key: (Text, Size), pick: Pick) {
    if pick is :extra(cause) { @cause.add((key.0, cause)) }
  }
}

pub type Picks = store.Table<(Text, Size), Pick, store.InMemory, PickIndexes>

pub fn State.draw_sample(edit self, id: Str, inventory: Inventory, sample: Sample) {
  claim every index in 0..inventory.lines.size {
    if sample.draw.selection_at(inventory, index) is some(selection) {
      @picks.row((id, index)) == :sampled(selection)
    }
  }

  claim only_adds_selected(old @picks, @picks, id, inventory, sample.draw)
  claim @sample_of(id) == sample

  @samples.insert(id, Private(id, sample))
  for chosen in sampling.select(inventory, sample.draw) {
    invariant only_adds_selected(old @picks, @picks, id, inventory, sample.draw)

    @picks.insert((id, chosen.index), :sampled(chosen.selection))
  }
}

spec fn only_adds_selected(
  before: Picks,
  after: Picks,
  id: Str,
  inventory: Inventory,
  draw: Draw,
) -> Bool {
  every key: (Text, Size) {
    after.row(key) == before.row(key)
      or (key.0 == id
        and before.row(key) is none
        and after.row(key) is some(:sampled(selection))
        and draw.selection_at(inventory, key.1) == selection)
  }
}

fn sample_rules(before: State, after: State, edit tx: Tx) {
  kept_draw = tx.keeps_rule(
    "a sample is drawn once, and then its inventory is fixed and its audit can't be discarded",
    keeps_draws(before, after),
  )
  proved require kept_draw

  kept_picks = tx.keeps_rule(
    "no pick is dropped, swapped or slipped into the sample",
    keeps_picks(before, after),
  )
  proved require kept_picks

  if not tx.skips_proof {
    proved require if before.samples_are_exact() { after.samples_are_exact() }
    proved require draws_lay_every_line(before, after)
    proved require intervals_follow_terms(before, after)
  }
}

// Discarding the audit would hide a draw from its partner.
fn keeps_draws(before: State, after: State) -> Bool {
  after.samples.all_old_rows(before.samples, _ => false)
    and after.inventories.all_changes(before.inventories, (id, _, _) => not after.samples.has(id))
    and after.audits.all_changes(
      before.audits,
      (id, _, now) => now is not none or not after.samples.has(id),
    )
}

// A sampled line comes with the draw, and an extra one with a finding on its cause.
fn keeps_picks(before: State, after: State) -> Bool {
  after.picks.all_changes(before.picks, ((id, _), was, now) => match (was, now) {
    (none, some(:sampled(_))) => after.samples.has(id) and not before.samples.has(id)
    (none, some(:extra(cause))) =>
      after.findings.count_under((id, cause)) > before.findings.count_under((id, cause))
    else => false
  })
}

// The sampled lines are just those that the recorded draw selects from the stored inventory.
spec fn State.samples_are_exact(self) -> Bool {
  every id: Text {
    (@samples.row(id) is none or @inventory_of(id) is not none)
      and @has_offset_for_every_line(id)
      and every index: Size { @sampled_as(id, index) == @selected_as(id, index) }
  }
}

spec fn State.has_offset_for_every_line(self, id: AuditId) -> Bool {
  if @sample_of(id)?.draw.offsets is some(offsets) { @inventory_of(id)?.lines.size == offsets.size }
}

spec fn State.sampled_as(self, id: AuditId, index: Size) -> Selection? {
  if @picks.row((id, index)) is some(:sampled(selection)) { selection } else { none }
}

spec fn State.selected_as(self, id: AuditId, index: Size) -> Selection? {
  (try @sample_of(id)).draw.selection_at(try @inventory_of(id), index)
}

// A new sample's offsets lay the stored inventory's lines end to end, in some order.
spec fn draws_lay_every_line(before: State, after: State) -> Bool {
  every id: Text {
    if before.samples.row(id) is none and after.sample_of(id) is some(sample) {
      after.inventory_of(id) is some(inventory) and sample.draw.lays_out(inventory)
    }
  }
}

// A new sample's interval follows from its terms, if it has any, and the stored inventory.
spec fn intervals_follow_terms(before: State, after: State) -> Bool {
  every id: Text {
    if before.samples.row(id) is none
        and after.sample_of(id) is some(sample)
        and sample.terms is some(terms) {
      after.inventory_of(id) is some(inventory)
        and terms.gives(inventory.total, sample.draw.interval)
    }
  }
}
