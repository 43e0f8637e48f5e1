import ./examples { counted, minute, receipt, shipment }

test "a movement changes what's expected or what's on hand, and never both" {
  movements = [shipment(7, 45), receipt(24, 10), receipt(500, -5), shipment(3, 20)]
  reckoning = reckon(40, minute(0), movements, counted(60, at: 30))
  expect reckoning == Reckoning { expected: 61, counted: 60, difference: -1, on_hand: 53 }
}

test "a tie is after the records, and before the count" {
  expect receipt(1, 0).timing(minute(0), minute(30)) == :before_count
  expect receipt(1, 30).timing(minute(0), minute(30)) == :before_count
  expect receipt(1, 31).timing(minute(0), minute(30)) == :after_count
}

expect receipt(1, each(28, 30, 32)).is_close_call(minute(30))
expect not receipt(1, each(27, 33)).is_close_call(minute(30))

test "a true count of a busy shelf shows no difference" (changes: List<i8>, when: u8) {
  var shelf = 100_000, seen = shelf, movements = List<Movement>()
  for index, change in changes {
    if change == 0 { continue }
    units = Int(change).abs()
    movements.push(if change > 0 { receipt(units, index + 1) } else { shipment(units, index + 1) })
    shelf += change
    if index < when { seen = shelf }
  }

  reckoning = reckon(100_000, minute(0), movements.reversed(), counted(seen, at: when))
  expect reckoning.difference == 0 and reckoning.on_hand == shelf
}
