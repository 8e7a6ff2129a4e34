// The maps' figures as a table, for sorting and for screen readers.
import fields
import extra/data_table
import ./game
import ./rules/grid
import ./rules/harvest { Crop }
import ./words

pub data Entry { number: Int, survivors: Int, coldest: Int, tick: Int }
pub Entry is fields.Fields

pub view Ledger(crops: [Crop]) {
  live entries = List.filled_by(crops.size, number => {
    crop = crops[number]
    Entry { number, survivors: crop.survivors, coldest: crop.coldest, tick: crop.coldest_tick }
  })

  live columns = [
    data_table.column("number", "Tree"),
    data_table.column(
      "survivors",
      if game.has_harvest { "Peaches" } else { "Blossoms" },
      numeric: true,
    ),
    data_table.column("coldest", "Coldest", numeric: true),
    data_table.column("tick", "When", numeric: true),
  ]

  live table = data_table.table(@entries, entry => "{entry.number}", @columns, is_paged: false)

  <div class="ledger">
    <p>"Rows run from A in the north to G in the south, and trees are numbered from the west."</p>
    <data_table.Table table={@table} label="Every tree" cards={false}>
      view cell(entry, field) {
        match field {
          "number" => "{grid.plots[entry.number].name}"
          "survivors" => "{entry.survivors}"
          "coldest" => "{words.degrees(entry.coldest)}"
          else => "{words.clock(entry.tick)}"
        }
      }
    </data_table.Table>
  </div>
}
