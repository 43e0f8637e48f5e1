// How pastes are read in browsers that are set to other languages. It's March 1, 2027.
import test_tabs { BrowserTab, css, open_blank_tab, wait }
import ./steps { check_for_recounts, close_count, enter, paste_movements }
import ./team_steps { team_list }

with test_tabs

// The records are taken at 9:00, and this returns at 9:10.
fn start_in(language: Str, list: Str) -> BrowserTab {
  tab = open_blank_tab()
  tab.set_language(language)
  tab.visit("/")
  tab.paste("Paste your stock list", list)
  tab.click("Start the blind count")
  wait(10m)
  tab
}

const bolts = "Shelf;SKU;Item;Unit cost;Expected\nA1;BOLT;Bolt;2;3.000"

test "2.000 is two thousand in a German, French or Brazilian browser" {
  set_time_limit(120s)
  tab = start_in(each("de-DE", "fr-FR", "pt-BR"), bolts)
  enter(tab, "Bolt at A1", "1000")
  paste_movements(tab, "S1;9:05;out;BOLT;2.000")
  expect tab.texts(css(".preview li")) == ["New S1: −2,000 of BOLT at A1, 9:05 AM"]
  tab.click("Add 1 movement")
  check_for_recounts(tab)
  expect tab.is_visible("No more lines need a recount.")
  close_count(tab)
  expect tab.texts(css(".all-lines tbody tr > *"))[1..6].join("|")
    == "Agrees|3,000|−2,000|1,000|1,000"
}

test "2.000 is two in an American or British browser" {
  set_time_limit(120s)
  tab = start_in(each("en-US", "en-GB"), bolts)
  paste_movements(tab, "S1;9:05;out;BOLT;2.000")
  expect tab.texts(css(".preview li"))[0].starts_with("New S1: −2 of BOLT at A1")
}

test "01/03 is in March in a French browser, and in January in an American one" {
  set_time_limit(120s)
  (language, preview) = each(
    ("fr-FR", "New S1: −4 of OAT at A1, 9:05 AM"),
    (
      "en-US",
      "Too early S1: −4 of OAT at A1, Jan 3, 9:05 AM. It’s from before the records, and won’t be applied.",
    ),
  )
  tab = start_in(language, team_list)
  paste_movements(tab, "S1;01/03/2027 9:05;out;OAT;4")
  expect tab.texts(css(".preview li")) == [preview]
}
