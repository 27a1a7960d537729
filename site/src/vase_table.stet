// A table of vases, each with a strip that shows the verdict of every closed day.
import locale
import extra/data_table { column }
import ../../src/history { DayMark, History }
import ./page_buttons { PageButtons }
import ./words

// If the vases are from several batches, each row says which. One batch's are for the keeper, who
// can withdraw them.
pub view VaseTable(vases: List<History>, shows_batch: Bool = false, on.withdraw: Int) {
  live columns = [
    column("number", "Vase", cell_class: "vase-number"),
    column("set_up_on", "Set up", hidden: not shows_batch),
    column("days", "Day by day", cell_class: "wrap", has_data: false),
    column("status", "Outcome", cell_class: "wrap"),
    column("life", "Life"),
    data_table.Column { ..data_table.actions_column("Actions", width: 96), hidden: shows_batch },
  ]
  live table = data_table.table(
    vases,
    vase => "{vase.number}",
    @columns,
    default_sort: if shows_batch { "-number" } else { "number" },
  )

  <data_table.Table table={@table} label="Vases">
    view cell(vase, field) {
      match field {
        "number" => <strong>"Vase {vase.number}"</strong>
        "set_up_on" => {
          {locale.date(vase.set_up_on)}
          <small class="muted lot">{vase.lot}</small>
        }
        "days" => <Strip days={vase.days}/>
        "status" => <Outcome vase={vase}/>
        "life" => <Life vase={vase}/>
        else => if vase.status is :standing and not shows_batch {
          <button
            class="ghost small"
            aria-label="Withdraw vase {vase.number}"
            on.click={on.withdraw(vase.number)}
          >
            "Withdraw"
          </button>
        }
      }
    }
  </data_table.Table>
  <PageButtons table={@table}/>
  <p class="legend muted">
    <span><i class="mark keep"></i>"Kept"</span>
    <span><i class="mark undecided"></i>"Tied"</span>
    <span><i class="mark undecided unjudged"></i>"No votes"</span>
    <span><i class="mark discard"></i>"Discarded"</span>
  </p>
}

// It opens to list each day's votes, since a tooltip needs a mouse.
view Strip(days: List<DayMark>) {
  if days.is_empty() {
    <span class="muted">"No closed day yet"</span>
  } else {
    <details>
      <summary>
        <span class="strip">
          for mark in days {
            <span
              class="mark {mark.verdict.name}"
              class.unjudged={mark.keeps + mark.discards == 0}
              role="img"
              aria-label={describe(mark)}
              data-tip={describe(mark)}
            >
              "{mark.day}"
            </span>
          }
        </span>
      </summary>
      <ul class="tallies muted">
        for mark in days { <li>{describe(mark)}</li> }
      </ul>
    </details>
  }
}

fn describe(mark: DayMark) -> Text { "Day {mark.day}: {words.tally(mark.keeps, mark.discards)}" }

view Outcome(vase: History) {
  <span class="outcome">
    match vase.status {
      :standing => <span class="badge success">"Standing"</span>
      :withdrawn => <span class="muted">"Withdrawn: {vase.reason}"</span>
      :finished => {
        "Discarded"
        if not vase.flaws.is_empty() {
          <span class="muted">
            ": {vase.flaws.map(flaw => flaw.label.lower_ascii()).join(", ")}"
          </span>
        }
      }
    }
  </span>
}

view Life(vase: History) {
  match vase.status {
    :standing => <span class="life muted">"{vase.life} so far"</span>
    :withdrawn => <span class="life muted">"Not counted"</span>
    :finished => <strong class="life">{words.days(vase.life)}</strong>
  }
}
