// What a certificate's link opens. It's for buyers, so it needs no account, and has no layout that
// would ask someone whose session has ended to sign in.
import browser
import icons { Icon }
import locale
import ../../src/certificate { LaterResults, Statement }
import ../../src/certificates
import ./bouquet { Bouquet }
import ./words

view CertificateScreen(code: Text) at "/certificates/{code}" {
  live shown = await Server.certificates.open(code)
  live stated = @shown.statement
  var origin = ""

  // The server draws this screen first, and it has no window.
  task find_origin { @origin = window.origin }

  // So that a page that was left open isn't printed as valid after it has ended.
  task live { await Server.follow_changes() }

  <title>"Certificate for {@stated.variety.name}"</title>
  <meta name="robots" content="noindex"/>
  <main class="desk">
    <div class="row tools">
      <a class="button ghost" href="/"><Icon name={icons.flower_2}/>"Days in the Vase"</a>
      <button class="primary end" on.click={Window.print()}>
        <Icon name={icons.printer}/>"Print"
      </button>
    </div>
    if @shown.later is some(later) { <LaterTests later={later} days={@stated.days}/> }
    <Sheet stated={@stated} is_valid={@shown.is_valid} link="{@origin}/certificates/{code}"/>
  </main>
}

// This is no part of what the certificate states, so it's off the sheet and isn't printed.
view LaterTests(later: LaterResults, days: Int) {
  <div class="card later">
    if later.finished == 0 {
      <p>"No later results yet."</p>
    } else {
      <p>
        "In later tests, {later.reached} of {words.finished(later.finished)} reached {words.days(days)}."
      </p>
    }
    if later.withdrawn > 0 { <p>{words.withdrawn(later.withdrawn)}</p> }
  </div>
}

view Sheet(stated: Statement, is_valid: Bool, link: Text) {
  live letters = "{stated.variety.name}{stated.grower.name}{stated.grower.email}".char_count()

  <article class="sheet light" class.void={not is_valid} class.crowded={@letters > 110}>
    <div>
      <h1>"Certificate of vase life"</h1>
      <p class="stamp" role="status">
        {if is_valid { "Valid" } else { "Not valid" }}
      </p>
    </div>
    <Bouquet flower={stated.variety.flower}/>
    <div class="subject">
      <p>{stated.variety.flower.label}</p>
      <h2>{stated.variety.name}</h2>
      <p>"Grown by " <strong>{stated.grower.name}</strong></p>
      <p class="muted">{stated.grower.email}</p>
    </div>
    <div class="finding">
      <p class="certified">{words.days(stated.days)}</p>
      <p>"{words.reached(stated.reached, stated.finished)} in the grower's recent batches"</p>
      if stated.withdrawn > 0 { <p>{words.withdrawn(stated.withdrawn)}</p> }
    </div>
    <dl class="dates">
      <div><dt>"Issued on"</dt><dd>{locale.date(stated.date, style: :long)}</dd></div>
      <div><dt>"Last valid day"</dt><dd>{locale.date(stated.last_day, style: :long)}</dd></div>
    </dl>
    <footer>
      <p>
        "Each day the auction's panel votes, without knowing the grower, on whether each test vase is still worth keeping, and a vase's life runs through the last day that most of them would keep it."
      </p>
      <p>
        "To see whether this certificate is valid today, open" <span class="address">{link}</span>
      </p>
    </footer>
  </article>
}
