// Draws one of the report's tables, whole and in a fixed order, as it will be on paper.
import fields
import extra/data_table
import ../rules/wall { most_walls }
import ./tables { Figures }

pub data Line { index: Int }
pub Line is fields.Fields

fn columns_of(figures: Figures) -> List<data_table.Column> {
  List.filled_by(figures.headings.size, i => {
    is_wordy = figures.rows.any(row => row[i].text.char_count() > 28)
    data_table.column(
      "{i}",
      figures.headings[i],
      sortable: false,
      numeric: i >= figures.word_columns,
      cell_class: if is_wordy { "wraps" } else { none },
      has_data: false,
    )
  })
}

pub view FigureTable(figures: Figures) {
  live lines = List.filled_by(figures.rows.size, index => Line { index })
  live table = data_table.table(
    @lines,
    line => "{line.index}",
    columns_of(figures),
    data_table.Query { page_size: most_walls },
  )

  <h3>{figures.title}</h3>
  <data_table.Table table={@table} label={figures.title} empty="There are none." cards={false}>
    view cell(line, field) {
      row = figures.rows.get(line.index) else return
      shown = row[field.to_int() else panic("a column is named by its position")]
      if shown.is_failing {
        <b class="problem">{shown.text}</b>
      } else if shown.is_unconfirmed {
        <b class="doubt">{shown.text}</b>
      } else {
        {shown.text}
      }
    }
  </data_table.Table>
}
