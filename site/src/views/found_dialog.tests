import test_tabs { css, role, wait }
import ../steps {
  add_found, add_movement, close_count, enter, fill_in_found, four_lines, go_to_step, start_count,
  stock_list,
}

with test_tabs

test "a found item gets a line in shelf order, ready to count, which can be removed" {
  set_time_limit(120s)
  tab = start_count()
  tab.type("Find a shelf or item", "tea")
  tab.click("Recounts")
  add_found(tab, " a3", "saff", is_picked: true)
  expect tab.texts(css(".shelf-tag")) == ["A1", "A2", "A2", "A3", "A10", "B1"]
  expect tab.is_focused("Count of Saffron at A3")
  tab.click("Remove Saffron from A3")
  expect tab.is_visible("0 of 5 counted")
}

test "the new line is reached even at the end of a long sheet" {
  set_time_limit(120s)
  tab = start_count(list: stock_list + List.filled_by(200, i => "\nC{i},NUT,Nuts,,1,5").join(""))
  add_found(tab, "Z1", "saff", is_picked: true)
  expect tab.is_focused("Count of Saffron at Z1")
}

test "a line isn't added twice, or without its item" {
  set_time_limit(120s)
  tab = start_count()
  tab.click("Add a found item")
  tab.click("Add the line")
  expect tab.texts(role(:alert)) == ["Pick an item from the list, or type its SKU."]
  fill_in_found(tab, "b1", "green", is_picked: true)
  tab.click("Add the line")
  expect tab.texts(role(:alert)) == ["That item already has a line on that shelf."]
}

test "goods that are found explain their own shelf's shortage, once they're counted" {
  set_time_limit(120s)
  tab = start_count()
  enter(tab, "Oat milk at A2", "45")
  for shelf in ["C1", "C2"] { add_found(tab, shelf, "oat", is_picked: true) }

  enter(tab, "Oat milk at C1", "3")
  go_to_step(tab, "Finish")
  tab.click("Check for recounts")
  enter(tab, "Oat milk at C1", "3")
  close_count(tab)
  expect tab.texts(css(".mixups .advice")) == ["Move 3 back to A2, or transfer the record to C1."]
  expect tab.is_visible("There’s nothing to write off, or to write on.")
  expect tab.is_visible("5 uncounted")
}

test "typing SKU 100 doesn't add the item whose SKU is 1100" {
  set_time_limit(120s)
  tab = start_count(list: "Shelf,SKU,Item,Cost,Qty\nA1,1100,Gin,12,50\nA2,100,Paint,9,50")
  add_found(tab, "B1", "100", is_picked: true)
  expect tab.is_visible("Count of Paint at B1")
}

test "each item is added by its own SKU, however many others contain it" {
  set_time_limit(120s)

  // The longer SKUs come first, and there are more of them than are suggested.
  skus = List.filled_by(40, i => "P{40 - i}") + [Text("P"), Text("ART")]
  rows = skus.map(sku => "A1,{sku},Part {sku},1,5")
  tab = start_count(list: "Shelf,SKU,Item,Cost,Qty\n{rows.join("\n")}")
  for sku in ["P40", "p4", "P", "art"] {
    add_found(tab, "B1", sku, is_picked: true)
    expect tab.name_of(css(":focus")) == "Count of Part {sku.upper_ascii()} at B1"
  }
}

test "a found item that has a movement can't be removed" {
  set_time_limit(120s)
  tab = start_count(list: four_lines)
  wait(10m)
  add_found(tab, "C7", "TEA")
  add_movement(tab, "R1,9:05,in,TEA,2,C7")
  go_to_step(tab, "Count")
  tab.click("Remove Green tea from C7")
  expect tab.is_visible("Only a found item with no movements can be taken off the sheet.")
  expect tab.is_visible("Count of Green tea at C7")
}
