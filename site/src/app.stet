// The page. Each screen is a view with an address, in one of the files that's imported here.
import calls { CallError }
import router
import site
import ../../src/account
import ../../src/roles { Role }
import ./bouquet { Bouquet }
import ./layout { Layout, Shell }
import ./welcome { Welcome }
import ./account_screen
import ./batch_forms
import ./batch_screen
import ./batches_screen
import ./cards_screen
import ./certificate_screen
import ./certificates_screen
import ./growers_screen
import ./people_screen
import ./reset_screens
import ./report_screen
import ./results_screen
import ./room_screen
import ./round_screen

const config = site.Config {}

table start_of(role: Role) -> Href {
  :judge            => "/round"
  :keeper or :admin => "/room"
  :grower           => "/results"
}

view Home() at "/" in Shell {
  live me = await Server.account.me()

  task go_to_start { router.replace(start_of(@me.role)) }

  <p class="sr-only">"Welcome, {@me.name}"</p>
}

// This takes a screen's place if there's no such address, or if a query that the screen awaits is
// refused.
view ErrorPage(error: CallError) at else in Layout {
  // If a session has just ended, the layout is already offering a sign-in.
  if error.kind is :signed_out and not Server.session_ended {
    <Welcome/>
  } else {
    <div class="empty">
      <Bouquet flower={:tulip} is_spent/>
      <h1>{error.message}</h1>
      <a href="/">"Back to the start"</a>
    </div>
  }
}
