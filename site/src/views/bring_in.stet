// Where the lead chooses a counter's file, looks it over and accepts it.
import fields
import icons { Icon }
import locale
import uploads
import extra/data_table { column }
import widgets/toasts
import ../rules/handout { FilledSheet, Preview, Unused }
import ../rules/item { Place }
import ../rules/refusal { Refusal }
import ../rules/stocktake { Stocktake }
import ../sheet_file { file_types, read_sheet_file }
import ../state/team_sheets
import ../state/work
import ./parts { LineName }
import ./wording { lines, sheet_name, shelf_range }

// The clock is read once, so that what's accepted is what was previewed.
type Chosen = filled(FilledSheet, at: Moment) | other(Refusal)

type Inspection = ready(Preview) | refused(Refusal)

pub view BringIn(stocktake: Stocktake) {
  var chosen: Chosen? = none
  var file_name = ""
  live inspection = @chosen.map(it => inspect(stocktake, it))

  action choose(file: File) {
    restart if running

    @chosen = none
    contents = await read_sheet_file(file)
    work.read_again()
    @file_name = Files.name(file)
    @chosen = match contents {
      some(:filled_sheet(filled)) => Chosen.filled(filled, at: Clock.now())
      some(:blank_sheet(_)) => Chosen.other(:not_handed_in)
      none => Chosen.other(:unreadable)
    }
  }

  fn accept(preview: Preview) {
    some(:filled(file, at)) = copy @chosen else return
    if not team_sheets.bring_in(file, at, preview) { return }
    @chosen = none
    toasts.show("{sheet_name(preview.handout)} is in.", kind: :success)
  }

  <uploads.DropZone
    class="stack bring-in"
    on.files={if value.first() is some(file) { choose(file) }}
  >
    <div class="row">
      <uploads.FileButton
        accept={file_types}
        multiple={false}
        on.files={for file in value { choose(file) }}
      >
        <Icon name={icons.file_up}/>"Choose a counter’s file"
      </uploads.FileButton>
      <small class="muted file-name">
        if @chosen is none { "Nothing changes until you accept it." } else { {@file_name} }
      </small>
    </div>
    match @inspection {
      some(:refused(refusal)) => <p class="alert danger" role="alert">
        "{refusal.reason} Nothing has been changed."
      </p>
      some(:ready(preview)) => {
        <Summary preview={preview}/>
        if not preview.unused.is_empty() {
          <UnusedCounts stocktake={stocktake} unused={preview.unused}/>
        }
        <div class="row">
          <button class="primary" on.click={accept(preview)}>"Accept the sheet"</button>
          <button on.click={@chosen = none}>"Cancel"</button>
        </div>
      }
      none => {}
    }
  </uploads.DropZone>
}

fn inspect(stocktake: Stocktake, chosen: Chosen) -> Inspection {
  match chosen {
    :filled(file, at) => Inspection.ready(stocktake.preview(file, at)) catch refusal {
      Inspection.refused(refusal)
    }
    :other(refusal) => :refused(refusal)
  }
}

view Summary(preview: Preview) {
  <div class="summary" role="status">
    <h3>"{sheet_name(preview.handout)}, {shelf_range(preview.handout.assignment)}"</h3>
    <p>
      "{lines(preview.counted + preview.empty)}, including {preview.found} found: "
      "{preview.counted} counted and {preview.empty} empty."
    </p>
    if not preview.unused.is_empty() {
      <p class="warning">"{preview.unused.size.with_noun("count", "counts")} won’t be used."</p>
    }
  </div>
}

data UnusedRow is fields.Fields { place: Place, name: Text, entry: Text, time: Text, reason: Text }

view UnusedCounts(stocktake: Stocktake, unused: [Unused]) {
  live items = stocktake.items()
  live rows = unused.map(it => UnusedRow {
    place: it.place,
    name: stocktake.lines.get(it.place)?.item.name else @items[it.place.sku].name,
    entry: it.count.entry,
    time: locale.date_time(it.count.at),
    reason: it.fault.reason,
  })

  live columns = [
    column("name", "Shelf and item", sortable: false),
    column("entry", "Entry", sortable: false, width: 90, cell_class: "wrap"),
    column("time", "Counted at", sortable: false, width: 120, cell_class: "wrap"),
    column("reason", "Why not", sortable: false, cell_class: "wrap"),
  ]
  live table = data_table.table(@rows, row => row.place.id(), @columns)

  <data_table.Table table={@table} label="Counts that won’t be used" class="ledger unused">
    view cell(row, field) {
      match field {
        "name" => <LineName shelf={row.place.shelf} name={row.name} detail={row.place.sku}/>
        else => "{@table.cell_text(row, field)}"
      }
    }
  </data_table.Table>
  if @table.page_count > 1 { <data_table.Footer table={@table}/> }
}
