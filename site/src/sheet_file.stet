// The files that pass between the lead and a counter.
import browser
import json { Json }
import ./rules/blank_sheet { BlankSheet }

pub type SheetFile = blank_sheet(BlankSheet)

// The two devices may have different releases of the page.
pub SheetFile is Json {
  tag = :member("type")
  is_saved = true
}

pub fn download_blank(sheet: BlankSheet) {
  name = "{sheet.title} - sheet {sheet.number} for {sheet.assignment.counter}.json"
  Files.download(File([json.encode(SheetFile.blank_sheet(sheet))], name))
}

pub const file_types = ".json,application/json"

// Returns none for any other file, or one that's been cut short.
pub fn read_sheet_file(file: File) -> SheetFile? {
  json.try_decode<SheetFile>(try await Files.read_text(file))
}
