import test_tabs { css, open_tab }
import ../rules/examples
import ../rules/item { Place }
import ../rules/movement { Count }
import ../state/work { Saved }
import ../report_steps { download_report }
import ../steps { add_movement, close_count, enter, go_to_step, start_count, worked_example }
import ../storage_steps { store_work }

with test_tabs

test "the totals and adjustments are those that were worked out by hand" {
  set_time_limit(120s)
  tab = worked_example()
  expect tab.texts(css(".stats dd")) == [
    "−$9.00", "on 1 line", "+$24.00", "on 1 line", "2", "−$1.50 in value", "+$13.50", "at cost",
    "0 of 5", "1 uncounted",
  ]
  expect tab.texts(css(".adjustments .item-name b")) == ["Saffron", "Green tea"]
  expect tab.texts(css(".adjustments .signed")) == ["+2", "+$24.00", "−3", "−$9.00"]
  expect tab.texts(css(".adjustments .notes")) == [
    "The earlier counts were 91 and 19. The third count agreed with the second.",
    "A mix-up explains 2 of 5.",
  ]

  [surplus, loss] = tab.bounding_boxes(css(".bar")) else panic("each adjustment has a bar")
  expect (loss.width / surplus.width - 9.0 / 24.0).abs() < 0.01
  expect (loss.x + loss.width - surplus.x).abs() < 1.0
}

test "empty cells write nothing off, and nor does a recount that wasn't done" {
  set_time_limit(120s)
  tab = start_count()
  enter(tab, "Saffron at A10", "0")
  go_to_step(tab, "Finish")
  tab.click("Check for recounts")
  close_count(tab)
  expect tab.is_visible("There’s nothing to write off, or to write on.")
  expect tab.is_visible("5 uncounted")
}

test "a doubtful loss says why it's doubtful" {
  set_time_limit(120s)
  tab = start_count()
  enter(tab, "Green tea at A1", "70")
  add_movement(tab, "SO-1,9:01,out,TEA,3,A1")
  close_count(tab)
  expect tab.texts(css(".held-back .notes")) == [
    "Goods moved close to the time of the count. Held back −3 (−$9.00), since this item wasn’t counted at B1.",
  ]
}

test "the report names who made each count, and a spreadsheet can't run a name" {
  set_time_limit(120s)
  (spare, jam) = (Place { shelf: "B1", sku: "TEA" }, examples.jam)
  var made = examples.begin([examples.tea, spare, jam].map(place => examples.record(place, 48)))
  made.set_count(examples.tea, examples.counted(30))
  _ = made.send_back()
  made.set_count(examples.tea, Count { ..examples.counted(4), counter: "Blue" })
  _ = made.send_back()
  made.set_count(examples.tea, Count { ..examples.counted(45), counter: "Green" })
  made.set_count(spare, Count { ..examples.counted(50), counter: "=1+1" })
  made.set_count(jam, examples.counted(48))
  made.close()

  tab = open_tab("/")
  store_work(tab, Saved { stocktake: made })
  expect tab.texts(css(".mixups small")) == ["TEA · counted by Green", "TEA · counted by =1+1"]
  expect tab.texts(css(".adjustments small")) == [
    "TEA · counted by Green",
    "The earlier counts were 30 and 4 (by Blue). A mix-up explains 2 of 3.",
  ]
  expect tab.texts(css(".all-lines .item-name small")) == [
    "TEA · counted by Green · first counted 30, then 4 (by Blue)",
    "JAM",
    "TEA · counted by =1+1",
  ]
  expect download_report(tab).columns("Counted by") == ["Green", "'=1+1", ""]
}
