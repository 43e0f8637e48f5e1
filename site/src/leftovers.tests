// Rows that stay in the paste box, in an American browser.
import test_tabs { BrowserTab, css, wait }
import ./steps {
  add_found, add_movement, close_count, enter, four_lines, go_to_step, paste_movements, start_count,
}

with test_tabs

const box = "Paste receipts and shipments"

fn paste_over(tab: BrowserTab, text: Str) {
  tab.press_in(box, "ctrl+a")
  tab.paste(box, text)
  expect tab.value(box) == text
}

fn mend(tab: BrowserTab, flawed: Str, mended: Str) {
  expect tab.value(box).contains(flawed)
  paste_over(tab, tab.value(box).replace(flawed, mended))
}

fn reload(tab: BrowserTab) {
  tab.reload()
  go_to_step(tab, "Movements")
}

fn leave_s1_in_the_box() -> BrowserTab {
  tab = start_count(list: four_lines)
  wait(10m)
  enter(tab, "Green tea at A2", "66")
  enter(tab, "Green tea at B1", "24")
  wait(10m)
  add_movement(
    tab,
    "Ref;Time;Type;SKU;Qty;Shelf\nP1;9:15;in;OAT;1.200,000;\nS1;9:05;out;TEA;4,000;",
  )
  expect tab.texts(css(".moved")) == ["+1,200 at 9:15 AM"]
  reload(tab)
  tab
}

test "a row that's given its shelf after the others were added still ships 4" {
  set_time_limit(120s)
  tab = leave_s1_in_the_box()
  match each("keys", "paste", "retyping") {
    "keys" => for key in ["ctrl+end", "left", "A", "2"] { tab.press_in(box, key) }
    "paste" => mend(tab, "4,000;", "4,000;A2")
    else => tab.type(box, tab.value(box).replace("4,000;", "4,000;A2"))
  }

  expect tab.texts(css(".preview li")) == ["New S1: −4 of TEA at A2, 9:05 AM"]
  tab.click("Add 1 movement")
  close_count(tab)
  expect tab.is_visible("2 of 2")
}

test "a different log that replaces a leftover row is read afresh" {
  set_time_limit(120s)
  tab = leave_s1_in_the_box()
  log = `S2,9:05,out,TEA,"4,000",A2`
  if each(true, false) { paste_over(tab, log) } else { tab.type(box, log) }
  expect tab.texts(css(".preview li")) == ["New S2: −4,000 of TEA at A2, 9:05 AM"]
}

test "a row that waits for its found item still brings 2,000" {
  set_time_limit(120s)
  tab = start_count(list: four_lines)
  wait(10m)
  add_movement(tab, "R1;9:05;in;OAT;2,00\nR2;9:05;in;TEA;2.000;C7")
  expect tab.texts(css(".moved")) == ["+2 at 9:05 AM"]
  go_to_step(tab, "Count")
  add_found(tab, "C7", "TEA")
  go_to_step(tab, "Movements")
  expect tab.texts(css(".preview li")) == ["New R2: +2,000 of TEA at C7, 9:05 AM"]
}

// Each is S1 with a fault that gets it refused, and the typing that mends it.
table Fault | row: Str                  | flawed: Str   | mended: Str {
  shelf     | "S1;9:05;out;TEA;4,000;"  | "4,000;"      | "4,000;A2"
  reference | ";9:05;out;TEA;4,000;A2"  | ";9:05"       | "S1;9:05"
  several   | "S1;905;out;TAE;4,000;A2" | "905;out;TAE" | "9:05;out;TEA"
  quantity  | "S1;9:05;out;TEA;four;A2" | "four"        | "4,000"
  missing   | "S1;9:05;TEA;4,000;A2"    | "TEA"         | "out;TEA"
}

// These are the ways in which P1, which shows the decimal comma, can stop showing it.
type Loss = added | deleted | retyped

test "a row keeps its quantity whatever is mended, and whatever becomes of the rest of its paste" {
  set_time_limit(180s)
  tab = start_count(list: four_lines)
  wait(10m)
  fault = Fault.all[each(0..Fault.all.size)]
  for loss in Loss.all {
    rest = "P{Int(loss)};9:06;in;OAT;1.200,000;\n"
    paste_movements(tab, "Ref;Time;Type;SKU;Qty;Shelf\n{rest}{fault.row}")
    match loss {
      :added => tab.click("Add 1 movement")
      :deleted => mend(tab, rest, "")
      :retyped => mend(tab, "1.200,000", "1200")
    }

    // For a moment, the box can't be split into cells at all.
    mend(tab, "Shelf", `"Shelf`)
    reload(tab)
    mend(tab, `"Shelf`, "Shelf")
    mend(tab, fault.flawed, fault.mended)
    reload(tab)
    expect tab.texts(css(".preview li")).has("New S1: −4 of TEA at A2, 9:05 AM")
    tab.click("Clear the box")
  }
}

test "a leftover row and a log that's pasted below it each keep their own numbers" {
  set_time_limit(120s)
  tab = start_count(list: four_lines)
  wait(10m)
  (first, second, shipped) = each(
    ("2,00", "2.00", ["−4 of TEA", "−3,000 of OAT"]),
    ("2", "2,00", ["−4,000 of TEA", "−3 of OAT"]),
  )
  add_movement(tab, "P1;9:05;in;OAT;{first};\nS1;9:05;out;TEA;4,000;")
  paste_over(tab, "{tab.value(box)}P2;9:05;in;OAT;{second}\nS2;9:05;out;OAT;3,000")
  mend(tab, "4,000;", "4,000;A2")
  for words in shipped { expect tab.has_text(css(".preview"), words) }
}

test "a fraction that's left in the box doesn't turn into a whole number" {
  set_time_limit(120s)
  tab = start_count(list: four_lines)
  wait(10m)
  add_movement(tab, "P1;9:05;in;OAT;2,00\nP2;9:05;in;OAT;1,250")
  expect tab.texts(css(".preview .badge")) == ["Row 1"]
}

test "typing 4,000 a key at a time doesn't give the log a decimal comma on the way" {
  set_time_limit(120s)
  tab = start_count(list: four_lines)
  wait(10m)
  go_to_step(tab, "Movements")
  tab.type(box, "P1;9:05;in;OAT;3,000\nP2;9:05;in;OAT;")
  for key in ["4", ",", "0", "0", "0"] { tab.press(key) }
  expect tab.texts(css(".preview li"))
    == ["New P1: +3,000 of OAT at A1, 9:05 AM", "New P2: +4,000 of OAT at A1, 9:05 AM"]
}

test "a log that's typed by hand follows a decimal comma in its last row" {
  set_time_limit(120s)
  tab = start_count(list: four_lines)
  wait(10m)
  go_to_step(tab, "Movements")
  tab.type(box, "P1;9:05;in;OAT;3.000\nP2;9:05;in;OAT;4,00")
  expect tab.texts(css(".preview li"))[0] == "New P1: +3,000 of OAT at A1, 9:05 AM"
}

test "a row with many faults is told of one at a time, until it's mended" {
  set_time_limit(120s)
  tab = start_count(list: four_lines)
  wait(10m)
  paste_movements(tab, "Ref,Time,Type,SKU,Qty,UOM\n,soon,gift,XX,4,Pallet")
  for (reason, flawed, mended) in [
    ("It needs a reference, so that it can’t be applied twice.", ",soon", "P1,soon"),
    ("It needs a time, such as 14:05 or 2027-03-01 14:05.", "soon", "9:05"),
    ("The sheet has no SKU “XX”.", "XX", "OAT"),
    ("It says “Pallet”, so add “cases” or “units” to its quantity.", ",4,", ",4 cases,"),
    ("Its type has to be “receipt” or “shipment”.", "gift", "in"),
  ] {
    expect tab.texts(css(".preview li")) == ["Row 2 {reason}"]
    mend(tab, flawed, mended)
  }

  expect tab.texts(css(".preview li")) == ["New P1: +48 of OAT at A1, 9:05 AM"]
}

const header = "Ref;Time;Type;SKU;Qty;Shelf"
const likely_return = "S2;9:06;out;TEA;-4,000;A2"

// S1 shows that the log's shipments are positive, and that it has decimal commas.
fn leave_a_return_in_the_box() -> BrowserTab {
  tab = start_count(list: four_lines)
  wait(20m)
  add_movement(tab, "{header}\nS1;9:05;out;OAT;2,00;\n{likely_return}")
  expect tab.texts(css(".moved")) == ["−2 at 9:05 AM"]
  tab
}

test "a likely return keeps its refusal through a reload, and its decimal mark as it's mended" {
  set_time_limit(120s)
  tab = leave_a_return_in_the_box()
  reload(tab)
  expect tab.has_text(css(".preview"), "Enter a return as a receipt")
  mend(tab, "out", "in")
  expect tab.texts(css(".preview li")) == ["Row 2 A receipt can’t be negative."]
  mend(tab, "-4", "4")
  expect tab.texts(css(".preview li")) == ["New S2: +4 of TEA at A2, 9:06 AM"]
}

test "emptying the box forgets both a likely return and its decimal mark" {
  set_time_limit(120s)
  tab = leave_a_return_in_the_box()
  if each(true, false) { tab.click("Clear the box") } else { tab.type(box, "") }
  tab.paste(box, "{header}\n{likely_return}")
  expect tab.texts(css(".preview li")) == ["New S2: −4,000 of TEA at A2, 9:06 AM"]
}
