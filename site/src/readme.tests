// The example in README.md. Keep the two alike.
import test_tabs { css, open_tab, wait }
import ./report_steps { adjusted_items, totals }
import ./steps { add_movement, check_for_recounts, close_count, enter }

with test_tabs

const list = """
  Shelf,SKU,Item,Case size,Unit cost,Expected
  A1,OAT,Oat milk,12,2,48
  A2,SOY,Soy milk,12,2,36
  A3,TEA,Green tea,6,3,70
  A4,RICE,Rice,,5,30
  """

test "the example runs as shown, in the morning, across midnight and just after it" {
  set_time_limit(180s)
  wait(each(0s, 14h + 55m, 15h + 1m))
  tab = open_tab("/")
  tab.paste("Paste your stock list", list)
  tab.type("Records taken at", "2026-01-05T08:00")
  tab.click("Start the blind count")
  enter(tab, "Oat milk at A1", "3 cases plus 9")
  enter(tab, "Soy milk at A2", "3c3")
  enter(tab, "Green tea at A3", "10 cases")
  enter(tab, "Rice at A4", "26")
  expect tab.texts(css(".total")) == ["= 45", "= 39", "= 60", "= 26"]

  wait(10m)
  add_movement(tab, "S1,2026-01-05 09:30,shipment,TEA,10")
  check_for_recounts(tab)
  expect tab.texts(css(".sheet .item-name b")) == ["Rice"]
  enter(tab, "Rice at A4", "26")
  close_count(tab)
  expect tab.texts(css(".all-lines tbody .badge")) == ["Short", "Over", "Agrees", "Short"]
  expect tab.texts(css(".mixups :is(.badge, .advice)"))
    == ["Lookalike", "Rebook 3 from SKU OAT to SKU SOY."]
  expect adjusted_items(tab) == ["Rice", "−4", "−$20.00"]
  expect totals(tab) == ["−$20.00", "$0.00", "1", "−$20.00"]
}
