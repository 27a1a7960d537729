// Everything behind one variety's promise.
import ../../src/certificate { Variety }
import ../../src/results { FlawCount, Reach, Summary }
import ./batch_table { BatchTable }
import ./bouquet { Bouquet }
import ./certificate_form { CertificateForm }
import ./layout { Shell }
import ./results_screen { Promise, RecentFigure }
import ./vase_table { VaseTable }
import ./words

view ReportScreen(batch: Int) at "/results/{batch}" in Shell {
  live report = await Server.results.report(batch)
  live summary = @report.summary

  <title>{@summary.name}</title>
  <header>
    <div class="titled">
      <Bouquet flower={@summary.flower}/>
      <hgroup>
        <h1>{@summary.name}</h1>
        <p>"{@summary.flower.label} from {@report.grower}"</p>
      </hgroup>
    </div>
  </header>
  <div class="findings">
    <div class="card stack">
      <h2>"The promise"</h2>
      <Promise variety={@summary}/>
      <RecentFigure variety={@summary}/>
      if @summary.recent is none {
        counted = @report.batches.filter(it => it.standing == 0).sum(it => it.finished)
        <p class="no-recent muted">
          "No recent figure yet. It takes ten finished vases in complete batches, and there {if counted == 1 { "is" } else { "are" }} {counted}."
        </p>
      }
      if not @report.flaws.is_empty() {
        <Flaws flaws={@report.flaws} finished={@summary.finished}/>
      }
    </div>
    <div class="card stack">
      <h2>"How many vases reached each day"</h2>
      if @report.reach.is_empty() {
        <p class="empty">"This is drawn once the first vase has finished."</p>
      } else {
        <ReachChart reach={@report.reach} summary={@summary}/>
      }
    </div>
  </div>
  if @report.offer is some(offer) {
    variety = Variety { flower: @summary.flower, name: @summary.name }
    <CertificateForm batch={batch} variety={variety} offer={offer}/>
  }
  <section class="batches">
    <hgroup>
      <h2>"Every batch"</h2>
      <p>
        "A batch is complete once none of its vases is standing. The recent ones are the latest complete batches that together hold at least ten finished vases."
      </p>
    </hgroup>
    <BatchTable batches={@report.batches}/>
  </section>
  <section>
    <hgroup>
      <h2>"Every vase"</h2>
      <p>"A vase is set up on day 0. Its life runs through the last day that the panel kept it."</p>
    </hgroup>
    <VaseTable vases={@report.vases} shows_batch/>
  </section>
}

// The promise is the last bar that reaches the line.
view ReachChart(reach: List<Reach>, summary: Summary) {
  live largest = max(summary.finished, reach.last()?.days else 0)

  <div class="chart">
    <div class="plot" style.--digits={"{@largest}".size}>
      <div class="threshold"><span>"4 in 5"</span></div>
      for step in reach {
        label = "{step.count} of {summary.finished} lasted at least {words.days(step.days)}"
        <div
          class="day"
          class.promised={step.days <= (summary.promise else 0)}
          class.last={summary.promise == step.days}
          role="img"
          aria-label={label}
          data-tip={label}
        >
          <div class="bar" style.height="{percent(step.count, summary.finished)}%">
            <span class="count">"{step.count}"</span>
          </div>
          <span class="label">"{step.days}"</span>
        </div>
      }
    </div>
  </div>
}

view Flaws(flaws: List<FlawCount>, finished: Int) {
  <h3>"Why they were discarded"</h3>
  <ul class="flaws">
    for named in flaws {
      <li>
        <span class="name">{named.flaw.label}</span>
        <span class="track"><span style.width="{percent(named.count, finished)}%"></span></span>
        <span class="number muted">"{named.count} of {finished}"</span>
      </li>
    }
  </ul>
}

fn percent(part: Int, whole: Int) -> F64 { 100.0 * F64(part) / F64(max(whole, 1)) }
