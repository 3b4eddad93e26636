// The two kinds of column in the page's tables, none of which can be sorted.
import extra/data_table

pub fn text_column(field: Str, label: Str) -> data_table.Column {
  data_table.column(field, label, sortable: false)
}

pub fn number_column(field: Str, label: Str) -> data_table.Column {
  data_table.column(field, label, sortable: false, numeric: true)
}
