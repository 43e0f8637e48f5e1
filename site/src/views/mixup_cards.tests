import test_tabs { css }
import ../steps { worked_example }

with test_tabs

test "each mix-up says what to do, and one that's turned down becomes two adjustments" {
  set_time_limit(120s)
  tab = worked_example()
  expect tab.texts(css(".mixups .badge")) == ["Wrong shelf", "Lookalike"]
  expect tab.texts(css(".mixups .signed")) == ["−5", "+2", "−3", "+3"]
  expect tab.texts(css(".mixups .advice")) == [
    "Move 2 back to A1, or transfer the record to B1.",
    "Rebook 3 from SKU OAT to SKU SOY. The value changes by −$1.50.",
  ]

  tab.click("Not a mix-up: OAT at A2 and SOY at A2")
  tab.reload()
  expect tab.texts(css(".adjustments .item-name b"))
    == ["Saffron", "Green tea", "Oat milk", "Soy milk"]
  expect tab.is_visible("−$15.00") and tab.is_visible("+$13.50")
  tab.click("Pair them again")
  expect tab.count(css(".mixups li")) == 2
}
