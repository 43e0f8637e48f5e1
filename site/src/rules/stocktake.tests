import ./examples { assign, begin, counted, jam, minute, receipt, record, shipment, tea }
import ./item { Cost }

fn differences(take stocktake: Stocktake) -> List<Int?> {
  stocktake.close()
  findings = stocktake.findings() else panic("it's closed")
  findings.map(finding => finding.reckoning?.difference)
}

test "nothing is revealed until the count is closed, and then nothing can change" {
  var stocktake = begin([record(tea, 40)])
  stocktake.set_count(tea, counted(39))
  expect stocktake.findings() is none
  stocktake.close()
  expect stocktake.findings() is some([Finding { on_record: 40, .. }])
  expect stocktake.set_count(tea, counted(40)) fails Refusal.closed
  expect stocktake.add_movement(tea, shipment(1, 5)) fails Refusal.closed
}

test "a cell that was emptied again has no difference" {
  var stocktake = begin([record(tea, 40), record(jam, 20)])
  stocktake.set_count(tea, counted(39))
  stocktake.set_count(jam, counted(19))
  stocktake.set_count(tea, none)
  expect differences(stocktake) == [none, -1]
}

test "a document moves each line once, but may move several lines" {
  var stocktake = begin([record(tea, 40), record(jam, 20)])
  stocktake.add_movement(tea, receipt(10, 5))
  stocktake.add_movement(jam, receipt(2, 5))
  expect stocktake.add_movement(tea, receipt(11, 6)) fails Refusal.repeated
  stocktake.set_count(tea, counted(50))
  stocktake.set_count(jam, counted(22))
  expect differences(stocktake) == [0, 0]
  stocktake.remove_movement(jam, receipt(2, 5))
  expect differences(stocktake) == [0, 2]
}

test "a saved count that repeats a movement isn't loaded" {
  var stocktake = begin([record(tea, 40)])
  stocktake.add_movement(tea, receipt(10, 5))
  stocktake.add_movement(tea, receipt(3, 6, reference: "PO-2"))
  saved = json.encode(stocktake)
  expect json.try_decode<Stocktake>(saved) == stocktake
  expect json.try_decode<Stocktake>(saved.replace("PO-2", "PO-1")) is none
}

test "a count can't be older than the records" {
  var stocktake = begin([record(tea, 40)])
  expect stocktake.set_count(tea, counted(40, at: -1)) fails Refusal.before_records
}

test "a retyping needs no answer for just two minutes, and keeps a time that was set by hand" {
  var stocktake = begin([record(tea, 40)])
  is_time_typed = each(false, true)
  stocktake.set_count(tea, Count { ..counted(4, at: 10), is_time_typed })
  typed = Typed { entry: "40", units: 40, at: minute(12) }
  expect stocktake.enter(tea, Typed { ..typed, at: typed.at + 1ms }, none) fails Refusal.unanswered
  stocktake.enter(tea, typed, none)
  expect stocktake.lines[tea].count?.at == minute(if is_time_typed { 10 } else { 12 })
}

test "only a found item's line can be removed, and not with a movement on it" {
  var stocktake = begin([record(tea, 40)])
  stocktake.add_found(jam, record(jam, 0).item)
  stocktake.add_movement(jam, receipt(2, 5))
  expect stocktake.remove_found(each(tea, jam)) fails Refusal.line_needed
  stocktake.remove_movement(jam, receipt(2, 5))
  stocktake.remove_found(jam)
  expect stocktake.lines.keys() == [tea]
}

// Says whether a count comes back, when 100 were expected.
fn is_sent_back(units: u8, cost: Cost) -> Bool {
  var stocktake = begin([record(tea, 100, cost: cost)])
  stocktake.set_count(tea, counted(units))
  stocktake.send_back() == 1
}

expect is_sent_back(each(0, 89, 111), 1)
expect not is_sent_back(each(90, 100, 110), 1)
expect is_sent_back(each(98, 102), 25.01)
expect not is_sent_back(98, 25)

test "the percentage is of what was expected after the movements" {
  var stocktake = begin([record(tea, 100), record(jam, 10)])
  stocktake.add_movement(tea, shipment(90, 5))
  stocktake.add_movement(jam, receipt(90, 5))
  stocktake.set_count(tea, counted(8))
  stocktake.set_count(jam, counted(98))
  expect stocktake.send_back() == 1 and stocktake.lines[tea].is_recount()
}

test "a bare shelf comes back if its record is below zero" {
  var stocktake = begin([record(tea, -3), record(jam, 0)])
  stocktake.set_count(tea, counted(0))
  stocktake.set_count(jam, counted(0))
  expect stocktake.send_back() == 1 and stocktake.lines[tea].is_recount()
}

test "a found item comes back even if it's free, and is then all surplus" {
  var stocktake = begin([record(tea, 40)])
  stocktake.add_found(jam, record(jam, 0, cost: 0).item)
  expect differences(stocktake) == [none, none]
  stocktake.set_count(jam, counted(1))
  expect stocktake.send_back() == 1
  stocktake.set_count(jam, counted(3))
  expect stocktake.send_back() == 1
  stocktake.set_count(jam, counted(3))
  expect differences(stocktake) == [none, 3]
}

test "a large difference comes back twice at most, and the third count is final" {
  var stocktake = begin([record(tea, 40), record(jam, 20)])
  stocktake.set_count(tea, counted(4))
  expect stocktake.close() fails Refusal.recounts_due
  expect stocktake.send_back() == 1
  expect stocktake.lines[tea].first_count == counted(4)
  expect differences(stocktake) == [none, none]
  stocktake.set_count(tea, counted(11, at: 40))
  expect stocktake.send_back() == 1
  expect stocktake.lines[tea].second_count == counted(11, at: 40)
  stocktake.set_count(tea, counted(10, at: 50))
  expect stocktake.send_back() == 0
  expect differences(stocktake) == [-30, none]
}

// With 48 on record, these are right, close, far out, and apart by just what's shipped.
const looks: List<u8> = [48, 46, 42, 40, 34, 4]

test "a count only closes on a large difference that two counts found, or else the third" (
  choices: [u8; 3],
  shipped_at: u8,
) {
  var stocktake = begin([record(tea, 48)]), gaps = List<Int>()
  shipped = shipment(6, Int(shipped_at) % 4 * 10)
  stocktake.add_movement(tea, shipped)
  for round, choice in choices {
    count = counted(looks[Int(choice) % looks.size], at: round * 10 + 5)
    expected = if shipped.at < count.at { 42 } else { 48 }
    gap = count.units - expected
    is_final = gap.abs() * 10 <= expected or gaps.has(gap) or round == 2
    stocktake.set_count(tea, count)
    if is_final {
      expect stocktake.send_back() == 0 and differences(stocktake) == [gap]
      return
    }

    expect stocktake.close() fails Refusal.recounts_due
    expect stocktake.send_back() == 1 and differences(stocktake) == [none]
    gaps.push(gap)
  }
}

test "a movement between the two counts comes before the one that's used" {
  var stocktake = begin([record(tea, 40)])
  stocktake.set_count(tea, counted(4, at: 30))
  stocktake.add_movement(tea, shipment(12, 40))
  _ = stocktake.send_back()
  stocktake.set_count(tea, counted(28, at: 50))
  expect differences(stocktake) == [0]
}

test "a late paste can send back a line that had passed" {
  var stocktake = begin([record(tea, 40)])
  stocktake.set_count(tea, counted(40))
  expect stocktake.send_back() == 0
  stocktake.add_movement(tea, receipt(24, 10))
  expect stocktake.close() fails Refusal.recounts_due
}

test "a correction or a new time keeps the counter's name, and any other retyping drops it" {
  var stocktake = begin([record(tea, 40)])
  stocktake.set_count(tea, Count { ..counted(4), counter: "Red" })
  stocktake.set_time(tea, minute(30))
  expect stocktake.lines[tea].count?.counter == "Red"
  answer: Retyping? = each(none, some(:correction), some(:counted_again))
  stocktake.enter(tea, Typed { entry: "40", units: 40, at: minute(31) }, answer)
  expect (stocktake.lines[tea].count?.counter == "Red") == (answer == :correction)
}

const nothing_changed = Checked { sent_back: 0, put_back: 0 }
const one_put_back = Checked { sent_back: 0, put_back: 1 }

// With 48 on record, each of these counts of the tea has been sent back in turn.
fn after_sending_back(counts: [Count]) -> Stocktake {
  var stocktake = begin([record(tea, 48)])
  for count in counts {
    stocktake.set_count(tea, count)
    expect stocktake.send_back() == 1
  }

  stocktake
}

test "a count is put back whole, as if it had never been sent back" {
  count = Count { entry: "3c6", units: 42, at: minute(10), is_time_typed: true, counter: "Red" }
  var stocktake = after_sending_back([count]), never_sent = begin([record(tea, 48)])
  never_sent.set_count(tea, count)
  never_sent.add_movement(tea, shipment(6, 5))
  stocktake.add_movement(tea, shipment(6, 5))
  expect stocktake.lines[tea].count is none
  expect stocktake.check(Set()) == one_put_back and stocktake == never_sent
}

test "only the movements from the records to a count's own time can explain it" {
  (at, checked) =
    each((Int(-1), nothing_changed), (0, one_put_back), (10, one_put_back), (11, nothing_changed))
  var stocktake = after_sending_back([counted(42, at: 10)])
  stocktake.add_movement(tea, shipment(6, at))
  expect stocktake.check(Set()) == checked
}

test "removing a movement can explain a count too, even of a found item" {
  var stocktake = begin([record(tea, 48)])
  stocktake.add_found(jam, record(jam, 0).item)
  stocktake.add_movement(jam, receipt(2, 5))
  stocktake.set_count(jam, counted(0))
  expect stocktake.check(Set()) == Checked { sent_back: 1, put_back: 0 }
  stocktake.remove_movement(jam, receipt(2, 5))
  expect stocktake.check(Set()) == one_put_back and differences(stocktake) == [none, 0]
}

test "nothing is put back on a line that's out or has an unsaved entry, or in a closed count" {
  var stocktake = after_sending_back([counted(42)]), unsaved = Set<Place>()
  stocktake.add_movement(tea, shipment(6, 5))
  match each("out", "unsaved", "closed") {
    "out" => _ = stocktake.hand_out("1", assign("Red", "A1", "A1"), Set())
    "unsaved" => unsaved.add(tea)
    else => stocktake.close()
  }

  before = copy stocktake
  expect stocktake.check(unsaved) == nothing_changed and stocktake == before
}

type Act = count(look: u8, at: u8) | empty | toggle_shipment(at: u8) | check

// This keeps the counts that were sent back as a pile, and follows the ticket's words.
data ModelLine { cell: Count? = none, pile: List<Count> = [], shipped_at: List<Int> = [] }

fn ModelLine.expected(self, count: Count) -> Int {
  48 - 6 * @shipped_at.count(at => minute(at) <= count.at)
}

fn ModelLine.sends_back(self, count: Count, earlier: [Count]) -> Bool {
  gap = count.units - @expected(count)
  gap.abs() * 10 > @expected(count)
    and earlier.size < 2
    and not earlier.any(first => first.units - @expected(first) == gap)
}

fn ModelLine.check(edit self) -> Checked {
  if @cell is some(count) {
    if not @sends_back(count, @pile) { return nothing_changed }
    @pile.push(count)
    @cell = none
    return Checked { sent_back: 1, put_back: 0 }
  }

  last = @pile.last() else return nothing_changed
  if @sends_back(last, @pile[..@pile.size - 1]) { return nothing_changed }
  @cell = @pile.pop()
  one_put_back
}

test "checks follow a plain model, and a second one changes nothing" (acts: [Act; 30]) {
  var stocktake = begin([record(tea, 48)]), model = ModelLine {}
  for act in acts {
    match act {
      :count(look, at) => {
        model.cell = counted(looks[Int(look) % looks.size], at: Int(at) % 4 * 10)
        stocktake.set_count(tea, model.cell)
      }
      :empty => {
        model.cell = none
        stocktake.set_count(tea, none)
      }
      :toggle_shipment(choice) => {
        at = Int(choice) % 4 * 10
        shipped = shipment(6, at, reference: "SO-{at}")
        if model.shipped_at.has(at) {
          model.shipped_at.retain(other => other != at)
          stocktake.remove_movement(tea, shipped)
        } else {
          model.shipped_at.push(at)
          stocktake.add_movement(tea, shipped)
        }
      }
      :check => {
        expect stocktake.check(Set()) == model.check()
        expect stocktake.check(Set()) == nothing_changed
      }
    }

    line = stocktake.lines[tea]
    expect line.count == model.cell and line.earlier_counts() == model.pile
  }
}
