// A grower's varieties, each with the life that they can promise.
import icons { Icon }
import ../../src/results { Summary }
import ./bouquet { Bouquet }
import ./layout { Shell }
import ./words

// With fewer finished vases than this, none may fall short, so the promise is just the worst life.
const vases_for_a_settled_promise = 5

view ResultsScreen() at "/results" in Shell {
  live overview = await Server.results.overview(none)

  <title>"Your promises"</title>
  <hgroup>
    <h1>"What you can promise"</h1>
    <p>
      "For each variety, the longest life that at least four in five of your finished vases reached."
    </p>
  </hgroup>
  if @overview.varieties.is_empty() {
    <div class="empty">
      <Bouquet flower={:tulip}/>
      <p>
        "Nothing of yours has been tested yet. Bring a batch to the test room, and its results will appear here."
      </p>
    </div>
  }
  <VarietyCards varieties={@overview.varieties}/>
}

pub view VarietyCards(varieties: List<Summary>) {
  <ul class="varieties">
    for variety in varieties {
      <li class="card variety">
        <hgroup>
          <h2><a href="/results/{variety.first_batch}">{variety.name}</a></h2>
          <p>{variety.flower.label}</p>
        </hgroup>
        <Bouquet flower={variety.flower}/>
        <Promise variety={variety}/>
        <RecentFigure variety={variety}/>
      </li>
    }
  </ul>
}

pub view Promise(variety: Summary) {
  live is_early = 0 < variety.finished < vases_for_a_settled_promise

  <div class="promise">
    if variety.promise is some(days) {
      <p class="days" class.early={@is_early}>{words.days(days)}</p>
      <p class="basis">{words.reached(variety.reached, variety.finished)}</p>
    } else {
      <p class="days unknown">"No promise yet"</p>
      <p class="basis">"No vase has finished"</p>
    }
    if variety.withdrawn > 0 {
      <p class="withdrawn">{words.withdrawn(variety.withdrawn)}</p>
    }
    <div class="row">
      if @is_early {
        <span
          class="badge warning"
          tabindex="0"
          data-tip="It rests on fewer than five finished vases."
        >
          "Early figure"
        </span>
      }
      if variety.standing > 0 {
        <span class="badge" tabindex="0" data-tip="These will count once they finish.">
          "{variety.standing} still standing"
        </span>
      }
    </div>
  </div>
}

pub view RecentFigure(variety: Summary) {
  figure = variety.recent else return

  <div class="recent">
    <p>"Recent batches: " <strong>{words.days(figure.days)}</strong></p>
    <p class="muted">{words.reached(figure.reached, figure.finished)}</p>
    if figure.withdrawn > 0 { <p>{words.withdrawn(figure.withdrawn)}</p> }
    if variety.is_falling and variety.promise is some(promised) {
      <p class="fall">
        <Icon name={icons.trending_down}/>
        "Recent batches fall {words.days(promised - figure.days)} short of the promise"
      </p>
    }
  </div>
}
