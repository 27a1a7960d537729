// The keeper's way to each grower's promises and certificates.
import locale
import extra/data_table { column }
import ../../src/certificates
import ../../src/growers
import ../../src/results
import ./certificates_screen { CertificateTable }
import ./layout { Shell }
import ./results_screen { VarietyCards }

view GrowersScreen() at "/growers" in Shell {
  live everyone = await Server.growers.list()
  live columns = [
    column("name", "Grower"),
    column("varieties", "Varieties"),
    column("batches", "Batches"),
    column("latest", "Latest batch"),
  ]
  live table = data_table.table(@everyone, grower => grower.id, @columns, default_sort: "name")

  <title>"Growers"</title>
  <header>
    <hgroup>
      <h1>"Growers"</h1>
      <p>"Choose one to see their promises and certificates, just as they do."</p>
    </hgroup>
  </header>
  <data_table.DataTable
    table={@table}
    label="Growers"
    empty="No grower has had a batch tested yet."
  >
    view cell(grower, field) {
      match field {
        "name" => <a class="row-link" href="/growers/{grower.id}">{grower.name}</a>
        "latest" => if grower.latest is some(date) { "{locale.date(date)}" }
        else => "{@table.cell_text(grower, field)}"
      }
    }
  </data_table.DataTable>
}

view GrowerScreen(id: Text) at "/growers/{id}" in Shell {
  live overview = await Server.results.overview(id)
  live issued = await Server.certificates.list(id)

  <title>{@overview.grower}</title>
  <header>
    <hgroup>
      <h1>{@overview.grower}</h1>
      <p>
        "For each variety, the longest life that at least four in five of their finished vases reached."
      </p>
    </hgroup>
  </header>
  if @overview.varieties.is_empty() { <p class="empty">"Nothing of theirs has been tested."</p> }
  <VarietyCards varieties={@overview.varieties}/>
  if not @issued.is_empty() {
    <section>
      <h2>"Certificates"</h2>
      <CertificateTable issued={@issued}/>
    </section>
  }
}
