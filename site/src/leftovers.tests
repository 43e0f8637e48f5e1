// Rows that stay in the paste box, in an American browser.
import test_tabs { BrowserTab, css, wait }
import ./steps { add_movement, close_count, enter, go_to_step }
import ./team_steps { add_found, start_lead }

with test_tabs

const box = "Paste receipts and shipments"

fn mend(tab: BrowserTab, flawed: Str, mended: Str) {
  expect tab.value(box).contains(flawed)
  tab.type(box, tab.value(box).replace(flawed, mended))
}

fn reload(tab: BrowserTab) {
  tab.reload()
  go_to_step(tab, "Movements")
}

fn leave_s1_in_the_box() -> BrowserTab {
  tab = start_lead()
  wait(10m)
  enter(tab, "Green tea at A2", "66")
  enter(tab, "Green tea at B1", "24")
  wait(10m)
  add_movement(
    tab,
    "Ref;Time;Type;SKU;Qty;Shelf\nP1;9:15;in;OAT;1.200,000;\nS1;9:05;out;TEA;4,000;",
  )
  expect tab.texts(css(".moved")) == ["+1,200 at 9:15 AM"]
  reload(tab)
  tab
}

test "a row that's given its shelf after the others were added still ships 4" {
  set_time_limit(120s)
  tab = leave_s1_in_the_box()
  mend(tab, "4,000;", "4,000;A2")
  expect tab.texts(css(".preview li")) == ["New S1: −4 of TEA at A2, 9:05 AM"]
  tab.click("Add 1 movement")
  close_count(tab)
  expect tab.is_visible("2 of 2")
}

test "a different log that replaces a leftover row is read afresh" {
  set_time_limit(120s)
  tab = leave_s1_in_the_box()
  tab.type(box, `S2,9:05,out,TEA,"4,000",A2`)
  expect tab.texts(css(".preview li")) == ["New S2: −4,000 of TEA at A2, 9:05 AM"]
}

test "a row that waits for its found item still brings 2,000" {
  set_time_limit(120s)
  tab = start_lead()
  wait(10m)
  add_movement(tab, "R1;9:05;in;OAT;2,00\nR2;9:05;in;TEA;2.000;C7")
  expect tab.texts(css(".moved")) == ["+2 at 9:05 AM"]
  go_to_step(tab, "Count")
  add_found(tab, "C7", "TEA")
  go_to_step(tab, "Movements")
  expect tab.texts(css(".preview li")) == ["New R2: +2,000 of TEA at C7, 9:05 AM"]
}
