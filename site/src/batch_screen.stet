// One batch, as the keeper sees it.
import calls
import icons { Icon }
import locale
import router
import widgets/dialog
import ../../src/batch
import ./bouquet { Bouquet }
import ./layout { Field, Shell }
import ./vase_table { VaseTable }

view BatchScreen(number: Int) at "/batches/{number}" in Shell {
  live shown = await Server.batch.get(number)
  live details = @shown.details
  live decision = calls.deciding_on(@details)
  var withdrawing: Int? = none

  fn delete() {
    detail = "Its vases' numbers won't be used again."
    if await dialog.confirm(
      "Delete this batch?",
      detail: detail,
      accept: "Delete it",
      is_destructive: true,
    ) {
      await Server.batch.delete(number, @decision.seen)
      router.replace("/batches")
    }
  }

  <title>"{@details.variety}, batch {number}"</title>
  <header>
    <div class="titled">
      <Bouquet flower={@details.flower}/>
      <hgroup>
        <h1>{@details.variety}</h1>
        <p>
          "{@details.flower.label} from {@shown.grower}, set up on {locale.date(@shown.set_up_on)}"
          if not @details.lot.is_blank() { " · Lot {@details.lot}" }
        </p>
      </hgroup>
    </div>
    <div class="row">
      <a class="button ghost" href="/results/{number}"><Icon name={icons.award}/>"Promise"</a>
      <a class="button ghost" href="/batches/{number}/label">
        <Icon name={icons.pencil}/>"Correct the label"
      </a>
      if @shown.may_delete {
        <button class="ghost" on.click={await delete()}>
          <Icon name={icons.trash_2}/>"Delete"
        </button>
      }
      if @shown.vases.any(vase => vase.status is :standing) {
        <a class="button primary" href="/batches/{number}/cards">
          <Icon name={icons.printer}/>"Vase cards"
        </a>
      }
    </div>
  </header>
  <VaseTable vases={@shown.vases} on.withdraw={@withdrawing = value}/>
  if @withdrawing is some(vase) {
    <WithdrawDialog vase={vase} on.close={@withdrawing = none}/>
  }
}

view WithdrawDialog(vase: Int, on.close) {
  <dialog.Dialog aria-label="Withdraw this vase" on.close={on.close()}>
    <form
      key={vase}
      on.submit={
        await Server.batch.withdraw(vase, form)
        on.close()
      }
    >
      <h2>"Withdraw vase {vase}?"</h2>
      <p class="muted">
        "This is for an accident, such as a vase that was knocked over. It leaves the test for good, and counts toward no promise. The grower will see your reason."
      </p>
      <Field label="Reason" name="reason" required autocomplete="off"/>
      <footer>
        <button type="button" on.click={on.close()}>"Cancel"</button>
        <button class="danger">"Withdraw it"</button>
      </footer>
    </form>
  </dialog.Dialog>
}
