// The files that pass between the lead and a counter.
import browser
import json { Json }
import ./rules/blank_sheet { BlankSheet }
import ./rules/handout { FilledSheet }
import ./rules/tally { Tally }

pub type SheetFile = blank_sheet(BlankSheet) | filled_sheet(FilledSheet)

// The two devices may have different releases of the page.
pub SheetFile is Json {
  tag = :member("type")
  is_saved = true
}

pub fn download_blank(sheet: BlankSheet) { download(:blank_sheet(sheet), sheet, "for") }

// A sheet that hasn't been handed in has nothing to download.
pub fn download_filled(tally: Tally) {
  if tally.filled() is some(filled) { download(:filled_sheet(filled), tally.sheet, "from") }
}

fn download(file: SheetFile, sheet: BlankSheet, for_or_from: Str) {
  name = "{sheet.title} - sheet {sheet.number} {for_or_from} {sheet.assignment.counter}.json"
  Files.download(File([json.encode(file)], name))
}

pub const file_types = ".json,application/json"

// Returns none for any other file, or one that's been cut short.
pub fn read_sheet_file(file: File) -> SheetFile? {
  json.try_decode<SheetFile>(try await Files.read_text(file))
}
