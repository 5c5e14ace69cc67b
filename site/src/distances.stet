// The table of how far each fish can still be from what's being measured.
import fields { Fields }
import extra/data_table { Table }
import ./game
import ./measurement { Measurement }
import ./rules/gardens { Fish }
import ./rules/groups { distances_left }
import ./species { color_of, name_of }
import ./words { origin_name, reach_text }

// `second` is empty unless both sides are showing.
data Row { fish: Fish, first: Text, second: Text }
Row is Fields

fn row_of(measured: Measurement, fish: Fish) -> Row {
  lists = measured.origins().map(origin => {
    reach_text(distances_left(game.puzzle.reef, game.shown, fish, origin))
  })

  Row { fish, first: lists[0], second: lists.get(1) else "" }
}

fn columns_of(measured: Measurement) -> List<data_table.Column> {
  var columns: List<data_table.Column> = [data_table.column("fish", "Fish", sortable: false)]
  for at, origin in measured.origins() {
    title = "From {origin_name(measured, origin)}"
    columns.push(data_table.column(["first", "second"][at], title, sortable: false))
  }

  columns
}

pub view Distances(measured: Measurement) {
  live rows = List.filled_by(game.puzzle.fish_count(), fish => row_of(measured, fish))
  live columns = columns_of(measured)
  live table = data_table.table(@rows, row => name_of(row.fish), @columns)

  <Table class="distances" table={@table} label="How far each fish can be" cards={false}>
    view cell(row, field) {
      match field {
        "fish" => <strong style.color={color_of(row.fish)}>{name_of(row.fish)}</strong>
        else => "{@table.cell_text(row, field)}"
      }
    }
  </Table>
}
