// All that a counter is given. This file can't read a count's expected quantities, and its types
// have no room for one, or for a cost, a movement or a count.
import json { Json }
import ./handout { Assignment, SheetId }
import ./item { Label, Place }
import ./refusal { Refusal }
import ./stocktake { Stocktake }

pub data BlankLine is Json { label: Label, is_recount: Bool }

// A found item can be any SKU in `labels`, wherever neither `lines` nor `other_lines` has it.
pub data BlankSheet is Json {
  id: SheetId,
  number: Int,
  assignment: Assignment,
  title: Text,
  records_at: Moment,
  lines: Map<Place, BlankLine>,
  other_lines: Set<Place>,
  labels: Map<Text, Label>,
}

pub fn BlankSheet.new(stocktake: Stocktake, id: SheetId) -> BlankSheet fails Refusal {
  claim succeeds == (stocktake.sheets.get(id)?.stage == :out)

  // These say what every field holds.
  claim if succeeds and stocktake.sheets.get(id) is some(handout) {
    identical(result, BlankSheet {
      id,
      number: handout.number,
      assignment: handout.assignment,
      title: stocktake.settings.title,
      records_at: stocktake.settings.records_at,
      lines: result.lines,
      other_lines: result.other_lines,
      labels: result.labels,
    })
  }

  claim if succeeds {
    every place: Place {
      is_on_sheet = stocktake.out_on.get(place) == id
      result.lines.has(place) == is_on_sheet
        and result.other_lines.has(place) == (stocktake.lines.has(place) and not is_on_sheet)
    }
  }

  claim if succeeds {
    every place, blank in result.lines {
      stocktake.lines.get(place) is some(line)
        and blank == BlankLine {
          label: Label { name: line.item.name, case_size: line.item.case_size },
          is_recount: line.first_count is not none,
        }
    }
  }

  claim if succeeds {
    every place, _ in stocktake.lines { result.labels.has(place.sku) }
  }

  claim if succeeds {
    every sku, label in result.labels {
      any place, line in stocktake.lines {
        place.sku == sku and label == Label { name: line.item.name, case_size: line.item.case_size }
      }
    }
  }

  handout = stocktake.sheet_that_is_out(id)
  var lines = Map<Place, BlankLine>(), other_lines = Set<Place>(), labels = Map<Text, Label>()
  for place, line in stocktake.lines {
    labels[place.sku] = line.item.label()
    if stocktake.out_on.get(place) == id {
      lines[place] = BlankLine { label: line.item.label(), is_recount: line.is_recount() }
    } else {
      other_lines.add(place)
    }
  }

  BlankSheet {
    id,
    number: handout.number,
    assignment: handout.assignment,
    title: stocktake.settings.title,
    records_at: stocktake.settings.records_at,
    lines,
    other_lines,
    labels,
  }
}
