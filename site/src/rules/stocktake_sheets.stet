// How a count's lines go out on sheets, and come back.
part of stocktake

// Puts the assignment's free lines on a new sheet, which leaves out those with an `unsaved` entry.
// Returns the free lines that it also left out, since the counter has counted them before.
pub fn Stocktake.hand_out(
  edit self,
  id: SheetId,
  assignment: Assignment,
  unsaved: Set<Place>,
) -> List<Place> fails Refusal {
  claim succeeds
    == (not old @is_closed
      and not (old @sheets).has(id)
      and assignment.has_name()
      and any place, _ in old @lines { (old self).is_due_out(place, assignment, unsaved) })
  claim if fails { identical(self, old self) }
  claim identical(@lines, old @lines)
  claim if succeeds {
    @sheets.get(id) == Handout { number: (old @sheets).size + 1, assignment, stage: :out }
  }

  claim every other: SheetId {
    other == id or @sheets.get(other) == (old @sheets).get(other)
  }

  claim if succeeds {
    every place: Place {
      is_due = (old self).is_due_out(place, assignment, unsaved)
      @out_on.get(place) == if is_due { some(id) } else { (old @out_on).get(place) }
    }
  }

  if @is_closed { fail Refusal.closed }
  if @sheets.has(id) { fail Refusal.sheet_exists }
  if not assignment.has_name() { fail Refusal.no_name }
  free = @lines.filter((place, line) => {
    line.count is none
      and not @out_on.has(place)
      and not unsaved.has(place)
      and is_between(place.shelf, assignment.first_shelf, assignment.last_shelf)
  })

  if free.is_empty() { fail Refusal.no_free_lines }
  fresh = free.filter((_, line) => not assignment.has_counted(line))
  if fresh.is_empty() { fail Refusal.needs_fresh_eyes }
  @sheets[id] = Handout { number: @sheets.size + 1, assignment, stage: :out }
  for place, _ in fresh { @out_on[place] = id }
  free.keys().filter(place => not fresh.has(place))
}

spec fn Stocktake.is_due_out(
  self,
  place: Place,
  assignment: Assignment,
  unsaved: Set<Place>,
) -> Bool {
  line = @lines.get(place) else return false
  is_between(place.shelf, assignment.first_shelf, assignment.last_shelf)
    and line.count is none
    and @out_on.get(place) is none
    and not unsaved.has(place)
    and not assignment.has_counted(line)
}

// Frees a sheet's lines, uncounted.
pub fn Stocktake.take_back(edit self, id: SheetId) fails Refusal {
  claim succeeds == ((old @sheets).get(id)?.stage == :out)
  claim if fails { identical(self, old self) } else { @has_ended(id, :taken_back, old self) }
  claim identical(@lines, old @lines)

  handout = @sheet_that_is_out(id)
  @sheets[id] = Handout { ..handout, stage: :taken_back }
  @out_on.retain((_, sheet) => sheet != id)
}

// The sheet has reached its last stage, its lines are free, and the other sheets are as they were.
spec fn Stocktake.has_ended(self, id: SheetId, stage: Stage, before: Stocktake) -> Bool {
  @sheets.get(id)?.stage == stage
    and (every other: SheetId {
      other == id or @sheets.get(other) == before.sheets.get(other)
    })
    and every place: Place {
      was = before.out_on.get(place)
      @out_on.get(place) == if was == id { none } else { was }
    }
}

pub fn Stocktake.sheet_that_is_out(self, id: SheetId) -> Handout fails Refusal {
  handout = @sheets.get(id) else fail Refusal.other_count
  match handout.stage {
    :out => handout
    :taken_back => fail Refusal.taken_back
    :brought_in => fail Refusal.already_in
  }
}

pub fn Stocktake.sheets_out(self) -> Map<SheetId, Handout> {
  @sheets.filter((_, handout) => handout.stage == :out)
}

pub fn Stocktake.lines_on(self, id: SheetId) -> Int { @out_on.count((_, sheet) => sheet == id) }
