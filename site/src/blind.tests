// Each test plays one scene on counts that differ only in their records, and compares the pages.
import json
import test_tabs { BrowserTab, css, open_tab, role, wait }
import ./steps {
  add_found, add_movement, check_for_recounts, close_count, enter, four_lines, go_to_step,
  paste_movements,
}
import ./team_steps { hand_in, hand_out, open_sheet }

with test_tabs

// The scenes count 100 tea and 50 jam. The oil and the spare tea stay uncounted.
data Records { tea: Int, jam: Int, oil: Int, spare_tea: Int }

// Against these, the counts are exact, a little out, far short and far over.
const any_records = [
  Records { tea: 100, jam: 50, oil: 0, spare_tea: 731 },
  Records { tea: 13, jam: 8642, oil: 731, spare_tea: 0 },
  Records { tea: 107, jam: -6, oil: 9_999_999, spare_tea: -40 },
]

// With each of these, the tea passes and the jam comes back, which is all that a check may tell.
const jam_comes_back = [
  Records { tea: 100, jam: 13, oil: 0, spare_tea: 731 },
  Records { tea: 107, jam: 8642, oil: 731, spare_tea: 0 },
  Records { tea: 94, jam: -6, oil: 9_999_999, spare_tea: -40 },
]

// A scene returns what it saw.
fn expect_blind(worlds: [Records], scene: fn(BrowserTab) -> List<Text>) {
  first = play(worlds[0], scene)
  for records in worlds[1..] { expect play(records, scene) == first }
}

fn Records.as_list(self) -> Text {
  """
    Shelf,SKU,Case size,Cost,Expected
    A1,TEA,10,1,{@tea}
    A2,JAM,,1,{@jam}
    A2,OIL,,1,{@oil}
    B1,TEA,10,1,{@spare_tea}
    """
}

fn play(records: Records, scene: fn(BrowserTab) -> List<Text>) -> List<Text> {
  tab = open_tab("/", browser: "{records.tea}")
  tab.paste("Paste your stock list", records.as_list())
  seen = scene(tab)
  tab.close()
  seen
}

// A color, a bar's width, a tooltip or a screen reader could tell what the text doesn't.
fn inspect(tab: BrowserTab) -> Text { "{tab.title()}\n{tab.screen()}\n{markup(tab, ".app")}" }

fn markup(tab: BrowserTab, path: Str) -> Text {
  attributes =
    ["class", "style", "title", "aria-label"].filter_map(name => tab.attribute(css(path), name))
  var text = "<{attributes.join(" ")}"
  for child in 1..=tab.count(css("{path} > *")) {
    text.add(markup(tab, "{path} > :nth-child({child})"))
  }

  "{text}>"
}

fn printed(tab: BrowserTab) -> Text {
  tab.set_printing(true)
  paper = tab.screen()
  tab.set_printing(false)
  expect paper.contains("JAM") and paper != tab.screen()
  paper
}

fn start_and_count(tab: BrowserTab) {
  tab.click("Start the blind count")
  enter(tab, "TEA at A1", "10 cases")
  enter(tab, "JAM at A2", "50")
}

test "the setup is blind if the list comes from a file" {
  set_time_limit(180s)
  seen = any_records.map(records => {
    tab = open_tab("/", browser: "{records.tea}")
    tab.add_file("stock.csv", "text/csv", records.as_list().bytes)
    tab.drop_files(css(".list-field"), ["stock.csv"])
    expect tab.is_visible("Read 4 lines on 3 shelves.")
    inspect(tab)
  })

  for page in seen[1..] { expect page == seen[0] }
}

test "the sheet is blind, on the screen and on paper" {
  set_time_limit(180s)
  expect_blind(any_records, tab => {
    tab.click("Start the blind count")
    var seen: List<Text> = [inspect(tab), printed(tab)]
    enter(tab, "TEA at A1", "10 cases")
    enter(tab, "OIL at A2", "lots")
    tab.type("Count of JAM at A2", "50")
    seen.push(tab.screen())
    tab.press("enter")
    seen.extend([inspect(tab), printed(tab)])
    for choice in ["Left to count", "Recounts"] {
      tab.click(choice)
      seen.push(tab.screen())
    }

    seen
  })
}

test "the search doesn't find a line by its record" {
  set_time_limit(180s)
  expect_blind(any_records, tab => {
    start_and_count(tab)
    var seen = List<Text>()
    for words in ["731", "8642", "8,642", "9", "0", "-", "jam"] {
      tab.type("Find a shelf or item", words)
      seen.push(tab.screen())
    }

    expect tab.texts(css(".item-name b")) == ["JAM"]
    seen
  })
}

test "the dialog for a found item is blind" {
  set_time_limit(180s)
  expect_blind(any_records, tab => {
    start_and_count(tab)
    tab.click("Add a found item")
    var seen: List<Text> = [tab.screen()]
    tab.type(role(:field, "Item"), "731")
    seen.push(tab.screen())

    // Every suggestion has its SKU in parentheses.
    tab.type(role(:field, "Item"), "(")
    expect tab.count(role(:option)) == 3
    seen.push(inspect(tab))
    tab.type(role(:field, "Item"), "tea")
    tab.press("enter")
    for shelf in ["B1", "C1"] {
      tab.type("Found on shelf", shelf)
      tab.click("Add the line")
      seen.push(inspect(tab))
    }

    expect tab.is_visible("2 of 5 counted")
    seen
  })
}

test "the dialog for a count's time is blind" {
  set_time_limit(180s)
  expect_blind(any_records, tab => {
    tab.type("Records taken at", "2027-03-01T08:00")
    start_and_count(tab)
    tab.click(css(`tr:has([aria-label="Count of JAM at A2"]) .count-time`))
    var seen: List<Text> = [inspect(tab)]
    for time in ["07:59", "09:30", "08:30"] {
      tab.type("Date and time", "2027-03-01T{time}")
      tab.click("Save the time")
      seen.push(tab.screen())
    }

    expect tab.texts(css(".count-time")) == ["9:00 AM", "8:30 AM"]
    seen
  })
}

test "the question about a retyping is blind" {
  set_time_limit(180s)
  tabs = any_records.map(records => {
    tab = open_tab("/", browser: "{records.tea}")
    tab.paste("Paste your stock list", records.as_list())
    start_and_count(tab)
    tab
  })

  wait(1h)
  seen = tabs.map(tab => {
    enter(tab, "TEA at A1", "13")
    asking = inspect(tab)
    tab.click("Correction keep 9:00 AM")
    [asking, inspect(tab)]
  })

  for pages in seen[1..] { expect pages == seen[0] }
}

test "the movements are blind, even if they ship more than the records have" {
  set_time_limit(180s)
  expect_blind(any_records, tab => {
    start_and_count(tab)
    paste_movements(tab, "SO-1,9:00,out,JAM,20\nSO-1,9:00,out,OIL,900\nSO-1,9:00,out,TEA,1")
    preview = inspect(tab)
    tab.click("Add 2 movements")
    [preview, inspect(tab), printed(tab)]
  })
}

test "a check tells which lines came back, and not by how much or which way" {
  set_time_limit(180s)
  expect_blind(jam_comes_back, tab => {
    start_and_count(tab)
    add_movement(tab, "SO-1,9:00,out,JAM,20")
    go_to_step(tab, "Finish")
    tab.click("Check for recounts")
    expect tab.is_visible("1 line came back for a recount.")
    var seen: List<Text> = [inspect(tab), printed(tab)]
    for step in ["Movements", "Finish", "Count"] {
      go_to_step(tab, step)
      seen.push(tab.screen())
    }

    // Whatever the records, the first of these agrees with the first count, and the other doesn't.
    for recount in ["50", "500"] {
      enter(tab, "JAM at A2", recount)
      check_for_recounts(tab)
      seen.push(inspect(tab))
      go_to_step(tab, "Count")
    }

    // This third count is exact for one set of records.
    expect tab.value("Count of JAM at A2") == ""
    enter(tab, "JAM at A2", "8622")
    tab.click("All lines")
    seen.push(inspect(tab))
    go_to_step(tab, "Finish")
    tab.click("Close the count")
    expect tab.is_visible("Close and reveal")
    seen + [inspect(tab)]
  })
}

test "a check tells which counts were put back, and not how close they are" {
  set_time_limit(180s)

  // Once 20 are shipped, the jam's count is exact, over and short.
  worlds = List.filled_by(3, i => Records { ..jam_comes_back[i], jam: [70, 67, 74][i] })
  expect_blind(worlds, tab => {
    start_and_count(tab)
    check_for_recounts(tab)
    add_movement(tab, "SO-1,9:00,out,JAM,20")
    go_to_step(tab, "Finish")
    before = inspect(tab)
    tab.click("Check for recounts")
    expect tab.is_visible("1 count was put back.")
    after = inspect(tab)
    go_to_step(tab, "Count")
    tab.click("All lines")
    [before, after, inspect(tab)]
  })
}

test "the last step is blind until it's asked to check" {
  set_time_limit(180s)
  expect_blind(any_records, tab => {
    start_and_count(tab)
    go_to_step(tab, "Finish")
    [inspect(tab)]
  })
}

test "a sheet's file differs only in its id, whatever the costs and records" {
  set_time_limit(180s)
  others = four_lines.replace("2,48", "7.25,731").replace("3,70", "0,-6").replace("3,24", "11,8642")
  files = [four_lines, others].map(list => {
    lead = open_tab("/", browser: "{list.size}")
    lead.paste("Paste your stock list", list)
    lead.click("Start the blind count")
    file = hand_out(lead, "Red", "A1", "A10")
    (file.name, file.text().replace(json.parse(file.body).at("id").text(), ""))
  })

  expect files[0] == files[1]
}

test "a counter's device is blind to the records, the movements and the earlier counts" {
  set_time_limit(180s)
  seen = jam_comes_back.map(records => {
    lead = open_tab("/", browser: "{records.tea}")
    lead.paste("Paste your stock list", records.as_list())
    lead.click("Start the blind count")
    enter(lead, "TEA at A1", "{records.tea}")
    enter(lead, "JAM at A2", "{records.tea + 100}")
    add_movement(lead, "SO-1,9:00,out,OIL,{records.tea}")
    check_for_recounts(lead)
    red = open_sheet("red {records.tea}", hand_out(lead, "Red", "A1", "B1"))
    expect red.count(css(".recount")) == 1
    var pages: List<Text> = [inspect(red), printed(red)]
    add_found(red, "C1", "TEA")
    enter(red, "JAM at A2", "50")
    _ = hand_in(red)
    pages + [inspect(red)]
  })

  for pages in seen[1..] { expect pages == seen[0] }
}

test "closing does show the records that the other scenes hide" {
  set_time_limit(180s)
  shown = play(any_records[1], tab => {
    tab.click("Start the blind count")
    close_count(tab)
    tab.texts(css(".all-lines tbody tr > :nth-child(3)"))
  })

  expect shown == ["13", "8642", "731", "0"]
}
