// A sheet on a counter's device, from its opening until it's handed in.
import json { Json }
import ./blank_sheet { BlankSheet }
import ./cell { Cell, Retyping, Typed, stamp }
import ./handout { FilledSheet }
import ./item { Label, Place }
import ./movement { Count }
import ./refusal { Refusal }

// `found` has the lines that the counter added.
pub type Tally {
  pub readonly sheet: BlankSheet,
  pub readonly found: Set<Place> = Set(),
  pub readonly counts: Map<Place, Count> = Map(),
  pub readonly is_handed_in: Bool = false,
}
  claim every place in @found { @sheet.labels.has(place.sku) and not @sheet.lines.has(place) }
  claim every place, _ in @counts { @sheet.lines.has(place) or @found.has(place) }
  // Handing in is final.
  claim every method {
    if old @is_handed_in { identical(self, old self) }
  }
  claim every method { identical(@sheet, old @sheet) }

pub Tally is Json

pub fn Tally.new(take sheet: BlankSheet) -> Tally {
  claim result.sheet == old sheet and not result.is_handed_in
  claim result.counts.is_empty() and result.found.is_empty()

  Tally { sheet }
}

fn Tally.has_cell(self, place: Place) -> Bool { @sheet.lines.has(place) or @found.has(place) }

pub fn Tally.cells(self) -> Map<Place, Cell> {
  given = @sheet.lines.map((place, line) => (place, @cell(place, line.label, line.is_recount)))
  added = @found.map(place => (place, @cell(place, @sheet.labels[place.sku], false)))
  Map.of_pairs(given + added)
}

fn Tally.cell(self, place: Place, label: Label, is_recount: Bool) -> Cell {
  Cell {
    label,
    is_found: @found.has(place),
    is_recount,
    count: @counts.get(place),
    access: if @is_handed_in { :handed_in } else { :open },
  }
}

// Fills in a cell, or empties it if the count is none.
pub fn Tally.set_count(edit self, place: Place, count: Count?) fails Refusal {
  spec is_in_time = if count is some(made) { made.at >= (old @sheet).records_at } else { true }
  claim succeeds == (not old @is_handed_in and (old self).has_cell(place) and is_in_time)
  claim if fails { identical(self, old self) } else { @counts.get(place) == count }
  claim @changes_only(place, old self) and @found == old @found

  if @is_handed_in { fail Refusal.handed_in }
  if not @has_cell(place) { fail Refusal.no_such_line }
  match count {
    some(made) if made.at < @sheet.records_at => fail Refusal.before_records
    some(made) => @counts[place] = made
    none => _ = @counts.swap_remove(place)
  }
}

// Saves what was typed into a cell, with the time that the answer calls for.
pub fn Tally.enter(edit self, place: Place, typed: Typed, answer: Retyping?) fails Refusal {
  spec was = (old @counts).get(place)
  spec earlier = was?.at else typed.refused_at else typed.at
  spec keeps_time = answer == :correction or answer is none and was?.is_time_typed == true
  spec at = if keeps_time { earlier } else { typed.at }
  spec is_settled = answer is not none or typed.at <= earlier + 2m
  claim succeeds
    == (not old @is_handed_in
      and (old self).has_cell(place)
      and is_settled
      and at >= @sheet.records_at)
  claim if fails { identical(self, old self) }
  claim if succeeds {
    @counts.get(place) is some(count)
      and (count.entry, count.units, count.at) == (typed.entry, typed.units, at)
  }

  claim @changes_only(place, old self) and @found == old @found

  if @is_handed_in { fail Refusal.handed_in }
  count = stamp(@counts.get(place), typed, answer) else fail Refusal.unanswered
  @set_count(place, count)
}

pub fn Tally.set_time(edit self, place: Place, at: Moment) fails Refusal {
  claim succeeds == (not old @is_handed_in and (old @counts).has(place) and at >= @sheet.records_at)
  claim if fails { identical(self, old self) }
  claim if succeeds {
    @counts.get(place) == Count { ..(old @counts)[place], at, is_time_typed: true }
  }

  claim @changes_only(place, old self) and @found == old @found

  count = @counts.get(place) else fail Refusal.not_counted
  @set_count(place, Count { ..count, at, is_time_typed: true })
}

pub fn Tally.add_found(edit self, place: Place) fails Refusal {
  spec is_new = not (old self).has_cell(place) and not (old @sheet).other_lines.has(place)
  claim succeeds == (not old @is_handed_in and is_new and @sheet.labels.has(place.sku))
  claim if fails { identical(self, old self) } else { @found.has(place) and not @counts.has(place) }
  claim @changes_only(place, old self)

  if @is_handed_in { fail Refusal.handed_in }
  if @has_cell(place) or @sheet.other_lines.has(place) { fail Refusal.line_exists }
  if not @sheet.labels.has(place.sku) { fail Refusal.no_such_item }
  @found.add(place)
}

pub fn Tally.remove_found(edit self, place: Place) fails Refusal {
  claim succeeds == (not old @is_handed_in and (old @found).has(place))
  claim if fails { identical(self, old self) } else { not @has_cell(place) }
  claim @changes_only(place, old self)

  if @is_handed_in { fail Refusal.handed_in }
  if not @found.has(place) { fail Refusal.no_such_line }
  @counts.swap_remove(place)
  @found.swap_remove(place)
}

spec fn Tally.changes_only(self, place: Place, before: Tally) -> Bool {
  @is_handed_in == before.is_handed_in and every other: Place {
    other == place
      or @counts.get(other) == before.counts.get(other)
        and @found.has(other) == before.found.has(other)
  }
}

pub fn Tally.hand_in(edit self) {
  claim identical(self, Tally { ..old self, is_handed_in: true })

  @is_handed_in = true
}

// Only a sheet that's locked has a file for the lead, so every copy of that is the same.
pub fn Tally.filled(self) -> FilledSheet? {
  claim (result is none) == not @is_handed_in
  claim if result is some(file) {
    file.id == @sheet.id and file.found == @found and file.counts == @counts
  }

  if not @is_handed_in { return none }
  FilledSheet { id: @sheet.id, found: @found, counts: @counts }
}
