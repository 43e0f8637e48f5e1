// The count sheet, in shelf order.
import fields
import extra/data_table { column }
import ../rules/item { Item, Place }
import ../rules/shelf_order { in_shelf_order }
import ../rules/stocktake { Stocktake }
import ./parts { ItemName, ShelfTag }

data SheetRow is fields.Fields { place: Place, name: Text }

pub view Sheet(stocktake: Stocktake) {
  live places = stocktake.lines.keys()
  live walk = in_shelf_order(@places)
  live rows = @walk.map(place => SheetRow { place, name: stocktake.lines[place].item.name })
  live columns = [
    column("place.shelf", "Shelf", sortable: false, width: 120),
    column("name", "Item", sortable: false, cell_class: "card-top", also_shows: ["place.sku"]),
  ]
  live table = data_table.table(@rows, row => row.place.id(), @columns, is_paged: false)

  <div class="stack">
    <div class="row">
      <data_table.Search table={@table} label="Find a shelf or item"/>
    </div>
    <data_table.Table table={@table} label="Count sheet" class="sheet">
      view cell(row, field) {
        line = stocktake.lines.get(row.place) else return
        match field {
          "place.shelf" => <ShelfTag shelf={row.place.shelf}/>
          else => <ItemName name={row.name} detail="{row.place.sku} · {packing(line.item)}"/>
        }
      }
    </data_table.Table>
  </div>
}

fn packing(item: Item) -> Text {
  if item.case_size is some(size) { "cases of {size}" } else { "loose" }
}
