// A variety's batches, each with its own figure once it's complete.
import locale
import extra/data_table { column }
import ../../src/results { BatchResult }
import ./page_buttons { PageButtons }
import ./words

pub view BatchTable(batches: List<BatchResult>) {
  live columns = [
    column("number", "Batch"),
    column("is_recent", "Recent"),
    column("set_up_on", "Set up"),
    column("lot", "Lot", cell_class: "wrap"),
    column("finished", "Finished", numeric: true),
    column("standing", "Standing", numeric: true),
    column("withdrawn", "Withdrawn", numeric: true),
    column("life", "Four-in-five life", numeric: true),
  ]
  live table =
    data_table.table(batches, batch => "{batch.number}", @columns, default_sort: "-number")

  <data_table.Table table={@table} label="Batches">
    view cell(batch, field) {
      match field {
        "number" => <strong>"Batch {batch.number}"</strong>
        "is_recent" => if batch.is_recent { <span class="badge primary">"Recent"</span> }
        "set_up_on" => "{locale.date(batch.set_up_on)}"
        "life" => if batch.life is some(days) {
          <strong>{words.days(days)}</strong>
        } else {
          <span class="muted">
            {if batch.standing > 0 { "Running" } else { "None finished" }}
          </span>
        }
        else => "{@table.cell_text(batch, field)}"
      }
    }
  </data_table.Table>
  <PageButtons table={@table}/>
}
