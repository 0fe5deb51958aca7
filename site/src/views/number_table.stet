// A table of figures that have already been put into words. Its first column names each row.
import fields
import extra/data_table

data Row { position: Int }
Row is fields.Fields

// No table of offsets comes near this many rows.
const one_page = data_table.Query { page_size: 1000 }

pub view NumberTable(label: Str, headings: [Text], rows: [List<Text>]) {
  live columns = List.filled_by(headings.size, i => {
    data_table.column("{i}", headings[i], numeric: i > 0, has_data: false)
  })

  live positions = List.filled_by(rows.size, i => Row { position: i })
  live table = data_table.table(@positions, row => "{row.position}", @columns, query: one_page)

  <data_table.Table table={@table} label={label} cards={false} class="numbers">
    view cell(row, field) { {cell_text(rows, row, field)} }
  </data_table.Table>
}

// A row or a column that has just gone may be drawn once more.
fn cell_text(rows: [List<Text>], row: Row, field: Str) -> Text {
  cells = rows.get(row.position) else return ""
  cells.get(field.to_int() else panic("columns are named by number")) else ""
}
