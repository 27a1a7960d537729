// The keeper's register of every batch.
import icons { Icon }
import locale
import extra/data_table { Query, column }
import ../../src/batches { ListedBatch }
import ./layout { Shell }
import ./words

view BatchesScreen(
  edit search: Text = "",
  edit filter: Text = "",
  edit sort: Text = "",
  edit page: Int = 1,
  edit page_size: Int = 25,
) at "/batches" in Shell {
  live query = Query {
    search: @search,
    filter: @filter,
    sort: @sort,
    page: @page,
    page_size: @page_size,
  }

  // This repeats @query, since an awaited call's arguments can only use the screen's parameters.
  live found = await Server.batches.list(Query {
    search: @search,
    filter: @filter,
    sort: @sort,
    page: @page,
    page_size: @page_size,
  })

  live columns = [
    column("variety", "Variety"),
    column("grower", "Grower"),
    column("lot", "Lot", sortable: false),
    column("vases", "Vases", sortable: false),
    column("set_up_on", "Set up"),
    column("standing", "Test", sortable: false),
  ]
  live table = data_table.table(
    @found.rows,
    batch => "{batch.number}",
    @columns,
    @query,
    default_sort: "-set_up_on",
    server_total: @found.total,
    is_loading: @found.query != @query,
    on.query: (@search, @filter, @sort, @page, @page_size) = value.parts(),
  )

  <title>"Batches"</title>
  <header>
    <h1>"Batches"</h1>
    <a class="button primary" href="/batches/new"><Icon name={icons.plus}/>"Set up a batch"</a>
  </header>
  <data_table.DataTable table={@table} label="Batches" empty="No batches have been set up yet.">
    view cell(batch, field) { <BatchCell batch={batch} field={field}/> }
  </data_table.DataTable>
}

view BatchCell(batch: ListedBatch, field: Str) {
  match field {
    "variety" => <a class="row-link" href="/batches/{batch.number}">
      "{batch.flower.label} {batch.variety}"
    </a>
    "grower" => "{batch.grower}"
    "standing" => if batch.standing > 0 {
      <span class="badge success">"{batch.standing} standing"</span>
    } else {
      <span class="muted">"Finished"</span>
    }
    "lot" => "{batch.lot}"
    "vases" => "{words.number_range(batch.vases)}"
    else => "{locale.date(batch.set_up_on)}"
  }
}
