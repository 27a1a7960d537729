// A grower's certificates, as they and the keepers see them.
import browser
import locale
import extra/data_table { column }
import widgets/dialog
import widgets/toasts
import ../../src/certificate { Ending }
import ../../src/certificates { Listed }
import ./layout { Shell }
import ./page_buttons { PageButtons }
import ./words

view CertificatesScreen() at "/certificates" in Shell {
  live issued = await Server.certificates.list(none)

  <title>"Your certificates"</title>
  <hgroup>
    <h1>"Your certificates"</h1>
    <p>"Anyone who has a certificate's link can open it. They aren't told why one isn't valid."</p>
  </hgroup>
  if @issued.is_empty() {
    <p class="empty">
      <span>
        "You haven't issued any. To issue one, open a variety under "
        <a href="/results">"Promises"</a>
        "."
      </span>
    </p>
  } else {
    <CertificateTable issued={@issued}/>
  }
}

pub view CertificateTable(issued: List<Listed>) {
  live columns = [
    column("variety", "Variety", cell_class: "wrap"),
    column("days", "Certified"),
    column("date", "Issued"),
    column("last_day", "Last valid day"),
    column("is_valid", "Status", cell_class: "wrap"),
    data_table.actions_column("Actions", width: 190),
  ]
  live table = data_table.table(issued, it => it.code, @columns)

  <data_table.Table table={@table} label="Certificates">
    view cell(row, field) {
      match field {
        "variety" => {
          <a href="/certificates/{row.code}">{row.variety}</a>
          <small class="muted below">{row.flower.label}</small>
        }
        "days" => "{words.days(row.days)}"
        "date" => "{locale.date(row.date)}"
        "last_day" => "{locale.date(row.last_day)}"
        "is_valid" => <Status row={row}/>
        else => <Actions row={row}/>
      }
    }
  </data_table.Table>
  <PageButtons table={@table}/>
}

view Status(row: Listed) {
  if row.is_valid {
    <span class="badge success">"Valid"</span>
    return
  }

  <span class="badge danger">"Not valid"</span>
  if row.is_expired {
    <small class="reason below">"Its last valid day has passed."</small>
  }
  if row.ending is some(ending) {
    <small class="reason below">{describe(ending)}</small>
  } else if not row.is_expired {
    <small class="reason below">"The room hasn't reached its date."</small>
  }
}

fn describe(ending: Ending) -> Text {
  match ending {
    :revoked_by_grower => "The grower revoked it."
    :revoked_by_keeper => "A keeper revoked it."
    :figure_fell(days) => "The recent figure fell to {words.days(days)}."
    :moved(batch) => "Batch {batch}, which it rested on, was moved to another grower or variety."
  }
}

view Actions(row: Listed) {
  live name = "the {row.days}-day certificate for {row.variety} of {locale.date(row.date)}"

  fn copy_link() {
    if await Clipboard.write("{window.origin}/certificates/{row.code}") {
      toasts.show("The link has been copied.", kind: :success)
    } else {
      toasts.show("The link couldn't be copied. Open the certificate to see it.", kind: :error)
    }
  }

  fn revoke() {
    if await dialog.confirm(
      "Revoke {@name}?",
      detail: "Its link will say that it's not valid. This can't be undone.",
      accept: "Revoke it",
      is_destructive: true,
    ) {
      await Server.certificates.revoke(row.code)
    }
  }

  <button class="ghost small" aria-label="Copy link to {@name}" on.click={await copy_link()}>
    "Copy link"
  </button>
  if row.ending is none and not row.is_expired {
    <button class="ghost small" aria-label="Revoke {@name}" on.click={await revoke()}>
      "Revoke"
    </button>
  }
}
