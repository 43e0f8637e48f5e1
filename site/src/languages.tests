// How pastes are read in browsers that are set to other languages. It's March 1, 2027.
import test_tabs { BrowserTab, css, open_blank_tab, wait }
import ./steps { check_for_recounts, close_count, enter, four_lines, paste_movements }

with test_tabs

// The records are taken at 9:00, and this returns at 9:10.
fn start_in(language: Str, list: Str) -> BrowserTab {
  tab = open_blank_tab()
  tab.set_language(language)
  tab.visit("/")
  tab.paste("Paste your stock list", list)
  tab.click("Start the blind count")
  wait(10m)
  tab
}

const bolts = "Shelf;SKU;Item;Unit cost;Expected\nA1;BOLT;Bolt;2;3.000"

test "2.000 is two thousand in a German, French or Brazilian browser" {
  set_time_limit(120s)
  tab = start_in(each("de-DE", "fr-FR", "pt-BR"), bolts)
  enter(tab, "Bolt at A1", "1000")
  paste_movements(tab, "S1;9:05;out;BOLT;2.000")
  expect tab.texts(css(".preview li")) == ["New S1: −2,000 of BOLT at A1, 9:05 AM"]
  tab.click("Add 1 movement")
  check_for_recounts(tab)
  expect tab.is_visible("No more lines need a recount.")
  close_count(tab)
  expect tab.texts(css(".all-lines tbody tr > *"))[1..6].join("|") == "Agrees|3000|−2,000|1000|1000"
}

test "2.000 is two in an American or British browser" {
  set_time_limit(120s)
  tab = start_in(each("en-US", "en-GB"), bolts)
  paste_movements(tab, "S1;9:05;out;BOLT;2.000")
  expect tab.texts(css(".preview li"))[0].starts_with("New S1: −2 of BOLT at A1")
}

test "01/03 is in March in a French browser, and in January in an American one" {
  set_time_limit(120s)
  (language, preview) = each(
    ("fr-FR", "New S1: −4 of OAT at A1, 9:05 AM"),
    (
      "en-US",
      "Too early S1: −4 of OAT at A1, Jan 3, 9:05 AM. It’s from before the records, and won’t be applied.",
    ),
  )
  tab = start_in(language, four_lines)
  paste_movements(tab, "S1;01/03/2027 9:05;out;OAT;4")
  expect tab.texts(css(".preview li")) == [preview]
}

// How each language's speakers write a thousand two hundred, one and a quarter, and February 3.
table Writer    | language: Str | whole: Str | fraction: Str | day: Str {
  american      | "en-US"       | "1,200"    | "1.250"       | "02/03/2027"
  british       | "en-GB"       | "1,200"    | "1.250"       | "03/02/2027"
  south_african | "en-ZA"       | "1.200"    | "1,250"       | "03/02/2027"
  german        | "de"          | "1.200"    | "1,250"       | "03/02/2027"
  swiss         | "de-CH"       | "1,200"    | "1.250"       | "03/02/2027"
  brazilian     | "pt-BR"       | "1.200"    | "1,250"       | "03/02/2027"
  mexican       | "es-MX"       | "1,200"    | "1.250"       | "03/02/2027"
  swedish       | "sv-SE"       | "1.200"    | "1,250"       | "03/02/2027"
  japanese      | "ja-JP"       | "1,200"    | "1.250"       | "02/03/2027"
  egyptian      | "ar-EG"       | "1,200"    | "1.250"       | "03/02/2027"
}

test "every number and date in a paste means what it does in the browser's language" {
  set_time_limit(120s)
  writer = Writer.all[each(0..Writer.all.size)]
  (whole, fraction, day) = (writer.whole, writer.fraction, writer.day)
  tab = start_in(
    writer.language,
    "Shelf;SKU;Case size;Unit cost;Expected\nA1;NUT;{whole};{fraction};{whole}",
  )
  expect tab.is_visible("NUT · cases of 1200")
  enter(tab, "NUT at A1", "1196")
  paste_movements(tab, "S1;{day} 9:05;out;NUT;{whole}\nS2;9:05;out;NUT;{fraction}")
  rows = tab.texts(css(".preview li"))
  expect rows[0].starts_with("Row 2 It needs a quantity")
  expect rows[1].starts_with("Too early S1: −1,200 of NUT at A1, ")
  expect rows[1].contains("Feb") and rows[1].contains("3")

  // Read the other way, that day is still to come, and would be ignored.
  tab.type("Paste receipts and shipments", "Ref;Posted;Time;SKU;Qty\nS1;{day};9:05;NUT;-1")
  expect tab.has_text(css(".preview"), "Is “{day}” its date?")
  tab.click("Clear the box")
  close_count(tab)
  amounts = tab.texts(css(".adjustments .signed"))
  expect amounts[0] == "−4" and amounts[1].replace(",", ".").ends_with("$5.00")
}
