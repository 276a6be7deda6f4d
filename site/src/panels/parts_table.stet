// Every kind of part in the machine, with its total.
import fields
import extra/data_table
import ../rules/address { read_address, write_address }
import ../rules/machine { Machine }
import ../state/workshop
import ../words/totals { arithmetic }

data Row { name: Text, size: Text, kind: Text, total: Int, arithmetic: Text, first_use: Text }
pub Row is fields.Fields

fn rows_for(machine: Machine) -> List<Row> {
  parts = machine.places.filter(place => not place.is_assembly())
  parts.group_by(place => place.slot.item).map((id, uses) => Row {
    name: uses[0].item.name,
    size: uses[0].item.size,
    kind: uses[0].item.role.label,
    total: machine.total(id),
    arithmetic: arithmetic(machine, uses),
    first_use: write_address(uses[0].address),
  })
}

pub view PartsTable() {
  live columns = [
    data_table.column("name", "Part", cell_class: "wrap", also_shows: ["size"]),
    data_table.column("kind", "Kind"),
    data_table.column("total", "Total"),
  ]
  live rows = rows_for(workshop.machine)
  live table =
    data_table.table(@rows, row => row.first_use, @columns, default_sort: "-total", is_paged: false)

  <data_table.Table
    table={@table}
    label="All parts"
    empty="This machine has no parts yet."
    cards={false}
    class="parts-table"
  >
    // The table's own body leaves out the rows that aren't in view, and so would the Print button.
    view body() {
      for index, row in @table.page key row.id {
        <data_table.TableRow table={@table} index={index} row={row} cell={Cell}/>
      }
    }
  </data_table.Table>
}

view Cell(row: Row, field: Text) {
  match field {
    "name" => {
      <button class="link" on.click={workshop.choose(read_address(row.first_use))}>
        {row.name}
      </button>
      <small class="muted">{row.size}</small>
    }
    "total" => {
      if row.arithmetic != "{row.total}" { <small class="muted">"{row.arithmetic} = "</small> }
      <b>"{row.total}"</b>
    }
    else => "{row.kind}"
  }
}
