// Every test in one table, to search through, or to remove several at once.
import fields
import icons { Icon }
import extra/data_table { DataTable }
import ../rules/board { Board }
import ../rules/row { Row }
import ../state/selection
import ../state/workspace
import ./badges { Numeral, StatusBadge }

data Listed { id: Int, name: Text, status: Text, file: Text, fits: Text, answer: Text, bytes: Int }
Listed is fields.Fields

fn fits_of(row: Row) -> List<Size> { row.report.checked()?.fitting_subtasks() else [] }

fn listed(row: Row) -> Listed {
  Listed {
    id: row.submission.id,
    name: row.submission.name,
    status: row.status().label,
    file: row.file else "",
    fits: fits_of(row).map(subtask => "{subtask + 1}").join(" "),
    answer: row.standing().label,
    bytes: row.submission.input.size,
  }
}

pub view AllTests(board: Board) {
  live columns = [
    data_table.column("name", "Test"),
    data_table.column("status", "Status", filter: true),
    data_table.column("file", "File"),
    data_table.column("fits", "Fits subtasks"),
    data_table.column("answer", "Answer", filter: true),
    data_table.column("bytes", "Bytes", numeric: true),
  ]

  live table = data_table.table(board.rows.map(listed), it => "{it.id}", @columns, selectable: true)

  fn remove_selected() {
    workspace.remove_tests(@table.selected_rows().map(it => it.id))
    @table.clear_selection()
  }

  <section class="panel">
    <DataTable table={@table} label="All tests" class="in-pane">
      view buttons() {
        <button disabled={@table.selected.is_empty()} on.click={remove_selected()}>
          <Icon name={icons.trash_2}/>"Remove selected"
        </button>
      }
      view cell(it, field) {
        row = board.row(it.id) else return
        match field {
          "name" => <button class="link" on.click={selection.show(it.id)}>{it.name}</button>
          "status" => <StatusBadge status={row.status()}/>
          "fits" => <span class="numerals">
            for subtask in fits_of(row) { <Numeral subtask={subtask}/> }
          </span>
          else => "{@table.cell_text(it, field)}"
        }
      }
    </DataTable>
  </section>
}
