// A cell of any of the page's tables. A row keeps its figures as numbers, so that they sort as
// numbers, and they get their commas here.
import fields

pub view Cell<Row: fields.Fields>(row: Row, field: Str) {
  cell = fields.values(row).first_where(it => it.name == field)
    else panic("a column names a field of its row")

  if cell.value is :int(number) { {number.with_commas()} } else { {cell.text} }
}
