// The footer for a table that's usually short enough to do without one.
import fields
import extra/data_table

// Up to this many rows fit on a page, unless someone has chosen fewer.
const usual_page_size = 25

pub view PageButtons<T: fields.Fields + Owned + Copy>(table: data_table.table<T>) {
  if table.page_count > 1 or table.records.size > usual_page_size {
    <data_table.Footer table={table}/>
  }
}
