// A count, from its start to its close. The expected quantities are private to this file.
import json { Json }
import ./cell { Cell, Retyping, Typed, stamp }
import ./handout { Assignment, Fault, FilledSheet, Handout, Preview, SheetId, Stage, Unused }
import ./item { Item, Place, max_units }
import ./line { Finding, Line }
import ./movement { Count, Movement, Reckoning, clock_allowance, reckon }
import ./refusal { Refusal }
import ./shelf_order { is_between }
import ./tolerance { Tolerance }

part stocktake_proofs
part stocktake_sheets

// Records do go below zero, as when a shipment is posted before its receipt.
pub type OnRecord = Int where -max_units <= it <= max_units

pub data Record { place: Place, item: Item, on_record: OnRecord }

// `records_at` is when the expected quantities were true.
pub data Settings is Json { title: Text, records_at: Moment, currency: Text, tolerance: Tolerance }

// `sheets` keeps those that have ended too. `out_on` gives a line one sheet at most.
pub type Stocktake {
  pub readonly settings: Settings,
  pub readonly lines: Map<Place, Line>,
  pub readonly is_closed: Bool = false,
  pub readonly sheets: Map<SheetId, Handout> = Map(),
  pub readonly out_on: Map<Place, SheetId> = Map(),
  on_record: Map<Place, OnRecord>,
}
  claim every _, line in @lines { has_no_repeats(line.movements) }
  // No count is closed while a sheet is out, and a line that's out has no count to overwrite.
  claim every _, handout in @sheets { not (@is_closed and handout.stage == :out) }
  claim every place, id in @out_on {
    @sheets.get(id)?.stage == :out and @lines.get(place) is some(line) and line.count is none
  }
  // These also bind any method that's added later. Closing is final, the records never change, and
  // no line of the stock list is lost.
  claim every method {
    if old @is_closed { identical(self, old self) }
  }
  claim every method { @settings == old @settings and @on_record == old @on_record }
  claim every method except [close] { @is_closed == old @is_closed }
  claim every method {
    every place, was in old @lines {
      was.is_found
        or @lines.get(place) is some(line) and line.item == was.item and not line.is_found
    }
  }
  // A sheet has the same lines for as long as it's out, and one that has ended stays ended.
  claim every method {
    every place, id in old @out_on { @out_on.get(place) == id or @sheets.get(id)?.stage != :out }
  }
  claim every method {
    every place, id in @out_on { (old @out_on).get(place) == id or not (old @sheets).has(id) }
  }
  claim every method {
    every id, was in old @sheets { was.stage == :out or @sheets.get(id) == was }
  }
  // A count that was sent back waits unchanged, so that it's the same if it's put back.
  claim every method except [send_back, put_back, check] {
    every place, was in old @lines {
      if @lines.get(place) is some(line) {
        line.first_count == was.first_count and line.second_count == was.second_count
      }
    }
  }

pub Stocktake is Json

fn has_no_repeats(movements: [Movement]) -> Bool {
  every later in 0..movements.size {
    every earlier in 0..later { not movements[earlier].is_same_document(movements[later]) }
  }
}

pub fn Stocktake.new(settings: Settings, records: [Record]) -> Stocktake {
  claim not result.is_closed and result.sheets.is_empty()
  claim every _, line in result.lines { line.count is none }
  claim result.settings == settings

  // Each record has its line, item and quantity. A stock list can't repeat a place, but if a caller
  // does, the last record stands.
  claim every i, record in records {
    if every later in i + 1..records.size { records[later].place != record.place } {
      result.lines.get(record.place) == untouched_line(record.item, is_found: false)
        and result.on_record.get(record.place) == record.on_record
    }
  }

  // There are no other lines or quantities.
  claim every place, _ in result.lines {
    any record in records { record.place == place }
  }

  claim every place, _ in result.on_record { result.lines.has(place) }

  var lines = Map<Place, Line>(), on_record = Map<Place, OnRecord>()
  for record in records {
    lines[record.place] = Line { item: record.item }
    on_record[record.place] = record.on_record
  }

  Stocktake { settings, lines, on_record }
}

// Every field is spelled out, so that a change to Line's defaults doesn't change the claims.
spec fn untouched_line(item: Item, is_found: Bool) -> Line {
  Line { item, is_found, count: none, first_count: none, second_count: none, movements: [] }
}

pub fn Stocktake.cells(self) -> Map<Place, Cell> {
  Map.of_pairs(@lines.map((place, line) => (place, @cell(place, line))))
}

fn Stocktake.cell(self, place: Place, line: Line) -> Cell {
  Cell {
    label: line.item.label(),
    is_found: line.is_found,
    is_recount: line.is_recount(),
    count: line.count,
    access: if @out_on.get(place) is some(id) {
      :out(@sheets[id].assignment.counter)
    } else {
      :open
    },
  }
}

// Gives the item that each SKU is when it's found, which is that of its last line.
pub fn Stocktake.items(self) -> Map<Text, Item> {
  claim every place, _ in @lines { result.has(place.sku) }
  claim every sku, item in result {
    any place, line in @lines { place.sku == sku and line.item == item }
  }

  Map.of_pairs(@lines.map((place, line) => (place.sku, line.item)))
}

// Fills in a cell, or empties it if the count is none.
pub fn Stocktake.set_count(edit self, place: Place, count: Count?) fails Refusal {
  spec is_in_time = if count is some(made) { made.at >= (old @settings).records_at } else { true }
  claim succeeds == ((old self).is_free(place) and is_in_time)
  claim if fails { identical(self, old self) }
  claim if succeeds { @lines[place] == Line { ..(old @lines)[place], count } }
  claim @changes_only(place, old self)

  if @is_closed { fail Refusal.closed }
  if not @lines.has(place) { fail Refusal.no_such_line }
  if @out_on.has(place) { fail Refusal.line_is_out }
  if count is some(made) and made.at < @settings.records_at { fail Refusal.before_records }
  @lines[place].count = count
}

// Saves what was typed into a cell, with the time that the answer calls for.
pub fn Stocktake.enter(edit self, place: Place, typed: Typed, answer: Retyping?) fails Refusal {
  spec was = (old @lines).get(place)?.count
  spec earlier = was?.at else typed.refused_at else typed.at
  spec keeps_time = answer == :correction or answer is none and was?.is_time_typed == true
  spec at = if keeps_time { earlier } else { typed.at }
  spec is_settled = answer is not none or typed.at <= earlier + 2m
  claim succeeds == ((old self).is_free(place) and is_settled and at >= @settings.records_at)
  claim if fails { identical(self, old self) }
  claim if succeeds {
    is_time_typed = keeps_time and was?.is_time_typed == true
    counter = if answer == :correction { was?.counter } else { none }
    count = Count { entry: typed.entry, units: typed.units, at, is_time_typed, counter }
    @lines[place] == Line { ..(old @lines)[place], count }
  }

  claim @changes_only(place, old self)

  // A correction never changes a count's time, and only counting again moves it on by over two
  // minutes.
  claim if was is some(before) {
    @lines.get(place)?.count is some(after) and match answer {
      some(:correction) => after.at == before.at
      some(:counted_again) => true
      none => after.at <= before.at + 2m
    }
  }

  if @is_closed { fail Refusal.closed }
  line = @lines.get(place) else fail Refusal.no_such_line
  count = stamp(line.count, typed, answer) else fail Refusal.unanswered
  @set_count(place, count)
}

pub fn Stocktake.set_time(edit self, place: Place, at: Moment) fails Refusal {
  spec is_counted = (old @lines).get(place)?.count is not none
  claim succeeds == (not old @is_closed and is_counted and at >= @settings.records_at)
  claim if fails { identical(self, old self) }
  claim if succeeds and (old @lines)[place].count is some(was) {
    retimed = Count {
      entry: was.entry,
      units: was.units,
      at,
      is_time_typed: true,
      counter: was.counter,
    }

    @lines[place] == Line { ..(old @lines)[place], count: retimed }
  }

  claim @changes_only(place, old self)

  count = @lines.get(place)?.count else fail Refusal.not_counted
  @set_count(place, Count { ..count, at, is_time_typed: true })
}

pub fn Stocktake.add_movement(edit self, place: Place, movement: Movement) fails Refusal {
  spec is_new = (old @lines).get(place) is some(line) and every other in line.movements {
    other.reference != movement.reference or other.direction != movement.direction
  }

  claim succeeds == (is_new and not old @is_closed)
  claim if fails { identical(self, old self) }
  claim if succeeds {
    @lines[place].movements == (old @lines)[place].movements + [movement]
  }

  claim if succeeds { differ_only_in_movements(@lines[place], (old @lines)[place]) }
  claim @changes_only(place, old self)

  if @is_closed { fail Refusal.closed }
  if not @lines.has(place) { fail Refusal.no_such_line }
  if @lines[place].movements.any(other => other.is_same_document(movement)) {
    fail Refusal.repeated
  }

  @lines[place].movements.push(movement)
}

pub fn Stocktake.remove_movement(edit self, place: Place, movement: Movement) fails Refusal {
  claim succeeds == (not old @is_closed and (old @lines).has(place))
  claim if fails { identical(self, old self) }
  claim if succeeds {
    @lines[place].movements == (old @lines)[place].movements.filter(other => other != movement)
  }

  claim if succeeds { differ_only_in_movements(@lines[place], (old @lines)[place]) }
  claim @changes_only(place, old self)

  if @is_closed { fail Refusal.closed }
  if not @lines.has(place) { fail Refusal.no_such_line }
  position = @lines[place].movements.find(movement) else return
  _ = @lines[place].movements.remove(position)
}

// Adds a line for goods that turned up where the records have none.
pub fn Stocktake.add_found(edit self, place: Place, item: Item) fails Refusal {
  claim succeeds == (not old @is_closed and not (old @lines).has(place))
  claim if fails { identical(self, old self) }
  claim if succeeds { @lines.get(place) == untouched_line(item, true) }
  claim @changes_only(place, old self)

  if @is_closed { fail Refusal.closed }
  if @lines.has(place) { fail Refusal.line_exists }
  @lines[place] = Line { item, is_found: true }
}

pub fn Stocktake.remove_found(edit self, place: Place) fails Refusal {
  spec is_spare = (old @lines).get(place) is some(was) and was.is_found and was.movements.size == 0
  claim succeeds == ((old self).is_free(place) and is_spare)
  claim if fails { identical(self, old self) } else { not @lines.has(place) }
  claim @changes_only(place, old self)

  if @is_closed { fail Refusal.closed }
  line = @lines.get(place) else fail Refusal.no_such_line
  if @out_on.has(place) { fail Refusal.line_is_out }
  if not line.is_found or not line.movements.is_empty() { fail Refusal.line_needed }
  @lines.swap_remove(place)
}

spec fn Stocktake.is_free(self, place: Place) -> Bool {
  not @is_closed and @lines.has(place) and not @out_on.has(place)
}

spec fn Stocktake.changes_only(self, place: Place, before: Stocktake) -> Bool {
  @settings == before.settings
    and @is_closed == before.is_closed
    and @on_record == before.on_record
    and @sheets == before.sheets
    and @out_on == before.out_on
    and every other: Place {
      other == place or @lines.get(other) == before.lines.get(other)
    }
}

spec fn differ_only_in_movements(a: Line, b: Line) -> Bool {
  a == Line { ..b, movements: a.movements }
}

// A first count is due a recount if its difference is large. So is a second, unless it has the same
// difference as the first.
spec fn Stocktake.needs_recount(self, place: Place, line: Line) -> Bool {
  opaque

  count = line.count else return false
  expected = @expected_at(place, line, count.at)
  is_agreed = line.first_count is some(first)
    and first.units - @expected_at(place, line, first.at) == count.units - expected
  line.second_count is none
    and not is_agreed
    and @is_large(count.units - expected, expected, line.item)
}

spec fn Stocktake.expected_at(self, place: Place, line: Line, at: Moment) -> Int {
  moved = line.movements.sum(m => if @settings.records_at <= m.at <= at { m.change() } else { 0 })
  (@on_record.get(place) else 0) + moved
}

// A difference is large if it's over the percentage, or over the value.
spec fn Stocktake.is_large(self, difference: Int, expected: Int, item: Item) -> Bool {
  is_many = 100 * difference.abs() > @settings.tolerance.percent * expected.abs()
  is_dear = difference.abs() * item.cost.units > @value_limit()
  is_many or is_dear
}

// The limit is a whole amount, and Money's units are ten-thousandths.
spec fn Stocktake.value_limit(self) -> Int { @settings.tolerance.value * 10_000 }

// A line is sent back at most twice, so that a real loss doesn't keep the count open.
fn Stocktake.is_recount_due(self, place: Place, line: Line) -> Bool {
  claim if result { line.count is not none and line.second_count is none }
  claim result == @needs_recount(place, line)

  if line.second_count is not none { return false }
  latest = @reckoning(place, line, line.count else return false)
  if not @settings.tolerance.is_exceeded(latest, line.item.cost) { return false }
  first = line.first_count else return true
  @reckoning(place, line, first).difference != latest.difference
}

fn Stocktake.lines_due(self) -> Map<Place, Line> {
  claim every place, line in @lines { result.has(place) == @needs_recount(place, line) }
  claim every place, line in result {
    identical(@lines.get(place), some(line)) and line.count is not none
  }

  var due = Map<Place, Line>()
  for place, line in @lines {
    if @is_recount_due(place, line) { due[place] = line }
  }

  due
}

spec fn as_recount(line: Line) -> Line {
  Line {
    ..line,
    count: none,
    first_count: if line.first_count is none { line.count } else { line.first_count },
    second_count: if line.first_count is none { none } else { line.count },
  }
}

// Turns each large difference into an empty recount cell, and returns how many there were. That a
// line came back, or its count was put back, is all that an open count tells of its record.
pub fn Stocktake.send_back(edit self) -> Int {
  claim if old @is_closed { identical(self, old self) }
  claim @is_closed == old @is_closed and @on_record == old @on_record
  claim @sheets == old @sheets and @out_on == old @out_on
  claim every place, line in old @lines {
    is_due = (old self).needs_recount(place, line)
    @lines.get(place) == if is_due and not @is_closed { as_recount(line) } else { line }
  }

  claim @settings == old @settings and every place, _ in @lines { (old @lines).has(place) }

  // The count can then be closed, and the page goes on to close it if this returns 0.
  claim @is_closed or every place, line in @lines { not @needs_recount(place, line) }
  claim (result == 0) == (@lines == old @lines)

  if @is_closed { return 0 }
  due = @lines_due()
  prove if due.size > 0 { @lines.get(due.key_at(0))?.count is not none }
  for place, line in due {
    invariant every other, was in old @lines {
      if due.has(other) and not _rest.has(other) {
        @lines.get(other) == was.sent_back()
      } else {
        @lines.get(other) == was
      }
    }

    @lines[place] = line.sent_back()
  }

  due.size
}

// The line as it would be if its last count had never been sent back.
spec fn as_if_kept(line: Line) -> Line {
  Line {
    ..line,
    count: if line.second_count is none { line.first_count } else { line.second_count },
    first_count: if line.second_count is none { none } else { line.first_count },
    second_count: none,
  }
}

spec fn Stocktake.is_due_back(self, place: Place, line: Line, unsaved: Set<Place>) -> Bool {
  line.count is none
    and line.first_count is not none
    and @is_free(place)
    and not unsaved.has(place)
    and not @needs_recount(place, as_if_kept(line))
}

spec fn all_counts(line: Line) -> [Count] {
  [line.first_count, line.second_count, line.count].filter_map(count => count)
}

// Gives each line whose last count can return, as it will be with that count in its cell.
fn Stocktake.lines_explained(self, unsaved: Set<Place>) -> Map<Place, Line> {
  proved require not @is_closed
  claim every place, line in @lines { result.has(place) == @is_due_back(place, line, unsaved) }
  claim every place, line in result { @lines.get(place) is some(was) and line == as_if_kept(was) }

  var explained = Map<Place, Line>()
  for place, line in @lines {
    if line.count is not none or not line.is_recount() { continue }
    if @out_on.has(place) or unsaved.has(place) { continue }
    restored = line.put_back()
    if not @is_recount_due(place, restored) { explained[place] = restored }
  }

  explained
}

// Returns each count that's no longer due a recount to its empty cell, and says how many there
// were. Someone is recounting a line that's out or has an `unsaved` entry, so that's left alone.
fn Stocktake.put_back(edit self, unsaved: Set<Place>) -> Int {
  claim identical(self, Stocktake { ..old self, lines: @lines })
  claim every place, line in old @lines {
    is_due = (old self).is_due_back(place, line, unsaved)
    @lines.get(place) == if is_due { as_if_kept(line) } else { line }
  }

  claim every place, _ in @lines { (old @lines).has(place) }
  claim (result == 0)
    == every place, line in old @lines { not (old self).is_due_back(place, line, unsaved) }

  if @is_closed { return 0 }
  explained = @lines_explained(unsaved)
  for place, line in explained {
    invariant every other: Place {
      is_done = explained.has(other) and not _rest.has(other)
      @lines.get(other) == if is_done { explained.get(other) } else { (old @lines).get(other) }
    }

    @lines[place] = line
  }

  explained.size
}

// How many lines a check sent back, and how many counts it put back.
pub data Checked { sent_back: Int, put_back: Int }

pub fn Stocktake.check(edit self, unsaved: Set<Place>) -> Checked {
  claim identical(self, Stocktake { ..old self, lines: @lines })
  claim every place, _ in @lines { (old @lines).has(place) }
  claim every place, was in old @lines {
    @lines.get(place)
      == if (old self).is_due_back(place, was, unsaved) {
        as_if_kept(was)
      } else if (old self).needs_recount(place, was) and not @is_closed {
        as_recount(was)
      } else {
        was
      }
  }

  // No count is lost, altered, repeated or reordered, and none that's in its cell is replaced.
  claim every place, was in old @lines {
    @lines.get(place) is some(line)
      and all_counts(line) == all_counts(was)
      and (was.count is none or line.count is none or line == was)
  }

  // It leaves nothing to send back, and nothing to put back.
  claim @is_closed or every place, line in @lines { not @needs_recount(place, line) }
  claim every place, line in @lines { not @is_due_back(place, line, unsaved) }

  put_back = @put_back(unsaved)
  Checked { sent_back: @send_back(), put_back }
}

pub fn Stocktake.close(edit self) fails Refusal {
  spec is_settled = every place, line in old @lines { not (old self).needs_recount(place, line) }
  claim succeeds == (is_settled and every _, handout in old @sheets { handout.stage != :out })
  claim identical(self, Stocktake { ..old self, is_closed: succeeds or old @is_closed })

  // A large difference only reaches the report if two counts agreed on it, or it's the third's.
  claim if succeeds and @findings() returns some(findings) {
    every it in findings {
      if it.reckoning is some(last) and @is_large(last.difference, last.expected, it.line.item) {
        it.line.second_count is not none
          or it.line.first_count is some(first)
            and first.units - @expected_at(it.place, it.line, first.at) == last.difference
      }
    }
  }

  if @sheets.any((_, handout) => handout.stage == :out) { fail Refusal.sheets_out }
  if @lines.any((place, line) => @is_recount_due(place, line)) { fail Refusal.recounts_due }
  @is_closed = true
}

// Only this function, and the JSON that a count is saved as, give out an expected quantity.
pub fn Stocktake.findings(self) -> List<Finding>? {
  claim (result is none) == not @is_closed
  claim if result is some(findings) {
    findings.size == @lines.size and every i, finding in findings {
      finding.place == @lines.key_at(i)
        and finding.line == @lines.value_at(i)
        and finding.on_record == (@on_record.get(finding.place) else 0)
        and (finding.reckoning is none) == (finding.line.count is none)
    }
  }

  claim every finding in result else [] {
    if finding.line.count is some(count) {
      finding.reckoning == reckon(
        @on_record.get(finding.place) else 0,
        @settings.records_at,
        finding.line.movements,
        count,
      )
    }
  }

  if not @is_closed { return none }
  @lines.map((place, line) => @finding(place, line))
}

fn Stocktake.finding(self, place: Place, line: Line) -> Finding {
  reckoning = line.count.map(count => @reckoning(place, line, count))
  var earlier = List<Reckoning>()
  if line.first_count is some(first) { earlier.push(@reckoning(place, line, first)) }
  if line.second_count is some(second) { earlier.push(@reckoning(place, line, second)) }
  Finding { place, line, on_record: @record_of(place), reckoning, earlier }
}

fn Stocktake.reckoning(self, place: Place, line: Line, count: Count) -> Reckoning {
  reckon(@record_of(place), @settings.records_at, line.movements, count)
}

// A found item's line has no record, which means that none were expected there.
fn Stocktake.record_of(self, place: Place) -> Int { @on_record.get(place) else 0 }
