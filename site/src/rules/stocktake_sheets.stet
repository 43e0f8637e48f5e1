// How a count's lines go out on sheets, and come back.
part of stocktake

// Puts the assignment's free lines on a new sheet, which leaves out those with an `unsaved` entry.
// Returns the free lines that it also left out, since the counter has counted them before.
pub fn Stocktake.hand_out(
  edit self,
  id: SheetId,
  assignment: Assignment,
  unsaved: Set<Place>,
) -> List<Place> fails Refusal {
  claim succeeds
    == (not old @is_closed
      and not (old @sheets).has(id)
      and assignment.has_name()
      and any place, _ in old @lines { (old self).is_due_out(place, assignment, unsaved) })
  claim if fails { identical(self, old self) }
  claim identical(@lines, old @lines)
  claim if succeeds {
    @sheets.get(id) == Handout { number: (old @sheets).size + 1, assignment, stage: :out }
  }

  claim every other: SheetId {
    other == id or @sheets.get(other) == (old @sheets).get(other)
  }

  claim if succeeds {
    every place: Place {
      is_due = (old self).is_due_out(place, assignment, unsaved)
      @out_on.get(place) == if is_due { some(id) } else { (old @out_on).get(place) }
    }
  }

  if @is_closed { fail Refusal.closed }
  if @sheets.has(id) { fail Refusal.sheet_exists }
  if not assignment.has_name() { fail Refusal.no_name }
  free = @lines.filter((place, line) => {
    line.count is none
      and not @out_on.has(place)
      and not unsaved.has(place)
      and is_between(place.shelf, assignment.first_shelf, assignment.last_shelf)
  })

  if free.is_empty() { fail Refusal.no_free_lines }
  fresh = free.filter((_, line) => not assignment.has_counted(line))
  prove every place, _ in @lines { fresh.has(place) == @is_due_out(place, assignment, unsaved) }
  prove every place: Place { fresh.has(place) == @is_due_out(place, assignment, unsaved) }
  if fresh.is_empty() { fail Refusal.needs_fresh_eyes }
  @sheets[id] = Handout { number: @sheets.size + 1, assignment, stage: :out }
  for place, _ in fresh {
    invariant every other: Place {
      is_done = fresh.has(other) and not _rest.has(other)
      @out_on.get(other) == if is_done { some(id) } else { (old @out_on).get(other) }
    }

    @out_on[place] = id
  }

  free.keys().filter(place => not fresh.has(place))
}

spec fn Stocktake.is_due_out(
  self,
  place: Place,
  assignment: Assignment,
  unsaved: Set<Place>,
) -> Bool {
  line = @lines.get(place) else return false
  is_between(place.shelf, assignment.first_shelf, assignment.last_shelf)
    and line.count is none
    and @out_on.get(place) is none
    and not unsaved.has(place)
    and not assignment.has_counted(line)
}

// Frees a sheet's lines, uncounted.
pub fn Stocktake.take_back(edit self, id: SheetId) fails Refusal {
  claim succeeds == ((old @sheets).get(id)?.stage == :out)
  claim if fails { identical(self, old self) } else { @has_ended(id, :taken_back, old self) }
  claim identical(@lines, old @lines)

  handout = @sheet_that_is_out(id)
  @sheets[id] = Handout { ..handout, stage: :taken_back }
  @out_on.retain((_, sheet) => sheet != id)
}

// Applies a counter's file all at once, and ends its sheet. `now` is from the lead's clock.
pub fn Stocktake.bring_in(edit self, file: FilledSheet, now: Moment) fails Refusal {
  claim succeeds == (old self).accepts(file)
  claim if fails { identical(self, old self) } else { @has_ended(file.id, :brought_in, old self) }

  // A line gets the count that's used for it, if there is one, and is otherwise left alone.
  claim if succeeds {
    every place, was in old @lines {
      count = (old self).count_used(file, place, now)
      @lines.get(place) == if count is none { was } else { Line { ..was, count } }
    }
  }

  // Each found item that had no line gets one, counted or not, and there are no other new lines.
  claim if succeeds {
    every place in file.found {
      (old @lines).has(place)
        or @lines.get(place) is some(line)
          and line == Line {
            ..untouched_line(line.item, true),
            count: (old self).count_used(file, place, now),
          }
    }
  }

  claim every place, _ in @lines { (old @lines).has(place) or file.found.has(place) }

  // It never changes a count that's already there, and each that it brings keeps its units and
  // time.
  claim every place, was in old @lines { was.count is none or @lines.get(place) == was }
  claim every place, line in @lines {
    if line.count is some(count) and (old @lines).get(place)?.count is none {
      file.counts.get(place) is some(made) and count.units == made.units and count.at == made.at
    }
  }

  handout = @sheet_of(file)
  usable = @usable_counts(file, now, handout.assignment.counter)
  added = @found_lines(file)
  @sheets[file.id] = Handout { ..handout, stage: :brought_in }
  @out_on.retain((_, sheet) => sheet != file.id)
  for place, line in added {
    invariant every other: Place {
      is_done = added.has(other) and not _rest.has(other)
      @lines.get(other) == if is_done { added.get(other) } else { (old @lines).get(other) }
    }

    @lines[place] = line
  }

  spec uncounted = @lines
  for place, count in usable {
    invariant every other, was in uncounted {
      is_done = usable.has(other) and not _rest.has(other)
      @lines.get(other) == if is_done { Line { ..was, count: usable.get(other) } } else { was }
    }

    @lines[place].count = count
  }
}

fn Stocktake.usable_counts(
  self,
  file: FilledSheet,
  now: Moment,
  counter: Text,
) -> Map<Place, Count> {
  proved require @accepts(file) and @sheets.get(file.id)?.assignment.counter == counter
  claim every place: Place { result.get(place) == @count_used(file, place, now) }

  var usable = Map<Place, Count>()
  for place, count in file.counts {
    if @fault(file.id, place, count, now) is none { usable[place] = Count { ..count, counter } }
  }

  usable
}

// Makes a line for each found item that has none.
fn Stocktake.found_lines(self, file: FilledSheet) -> Map<Place, Line> {
  proved require @accepts(file)
  claim every place: Place {
    result.has(place) == (file.found.has(place) and not @lines.has(place))
  }

  claim every _, line in result { line == untouched_line(line.item, true) }

  items = @items()
  var added = Map<Place, Line>()
  for place in file.found {
    if not @lines.has(place) {
      added[place] = Line { item: items[place.sku], is_found: true }
    }
  }

  added
}

pub fn Stocktake.preview(self, file: FilledSheet, now: Moment) -> Preview fails Refusal {
  claim succeeds == @accepts(file)

  // It lists just the counts that won't be used, as they were made.
  claim if succeeds {
    every place, count in file.counts {
      @count_used(file, place, now) is not none
        or any it in result.unused { it.place == place and it.count == count }
    }
  }

  claim if succeeds {
    every it in result.unused { @count_used(file, it.place, now) is none }
  }

  handout = @sheet_of(file)
  var unused = List<Unused>()
  for place, count in file.counts {
    if @fault(file.id, place, count, now) is some(fault) {
      unused.push(Unused { place, count, fault })
    }
  }

  (counted, found) = (file.counts.size, file.found.size)
  Preview { handout, counted, empty: @lines_on(file.id) + found - counted, found, unused }
}

// The sheet is out, and the file has only what a counter's device could have made of it.
spec fn Stocktake.accepts(self, file: FilledSheet) -> Bool {
  @sheets.get(file.id)?.stage == :out
    and (every place, _ in file.counts { @out_on.get(place) == file.id or file.found.has(place) })
    and every place in file.found {
      @out_on.get(place) != file.id and any listed, _ in @lines { listed.sku == place.sku }
    }
}

spec fn Stocktake.count_used(self, file: FilledSheet, place: Place, now: Moment) -> Count? {
  made = try file.counts.get(place)
  is_taken = file.found.has(place) and @lines.has(place)
  if is_taken or made.at < @settings.records_at or made.at > now + 2m { return none }
  Count {
    entry: made.entry,
    units: made.units,
    at: made.at,
    is_time_typed: made.is_time_typed,
    counter: @sheets.get(file.id)?.assignment.counter,
  }
}

fn Stocktake.sheet_of(self, file: FilledSheet) -> Handout fails Refusal {
  claim succeeds == @accepts(file)
  claim if succeeds { @sheets.get(file.id) == result }

  handout = @sheet_that_is_out(file.id)
  items = @items()
  is_sound = file.counts.all((place, _) => @out_on.get(place) == file.id or file.found.has(place))
    and file.found.all(place => @out_on.get(place) != file.id and items.has(place.sku))
  if not is_sound { fail Refusal.unreadable }
  handout
}

fn Stocktake.fault(self, id: SheetId, place: Place, count: Count, now: Moment) -> Fault? {
  if @lines.has(place) and @out_on.get(place) != id { return :has_line }
  if count.at < @settings.records_at { return :too_early }
  if count.at > now + clock_allowance { return :too_late }
  none
}

// The sheet has reached its last stage, its lines are free, and the other sheets are as they were.
spec fn Stocktake.has_ended(self, id: SheetId, stage: Stage, before: Stocktake) -> Bool {
  @sheets.get(id)?.stage == stage
    and (every other: SheetId {
      other == id or @sheets.get(other) == before.sheets.get(other)
    })
    and every place: Place {
      was = before.out_on.get(place)
      @out_on.get(place) == if was == id { none } else { was }
    }
}

pub fn Stocktake.sheet_that_is_out(self, id: SheetId) -> Handout fails Refusal {
  handout = @sheets.get(id) else fail Refusal.other_count
  match handout.stage {
    :out => handout
    :taken_back => fail Refusal.taken_back
    :brought_in => fail Refusal.already_in
  }
}

pub fn Stocktake.sheets_out(self) -> Map<SheetId, Handout> {
  @sheets.filter((_, handout) => handout.stage == :out)
}

pub fn Stocktake.lines_on(self, id: SheetId) -> Int { @out_on.count((_, sheet) => sheet == id) }
