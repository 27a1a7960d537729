// One batch, as the keeper sees it.
import locale
import ../../src/batch
import ./bouquet { Bouquet }
import ./layout { Shell }
import ./vase_table { VaseTable }

view BatchScreen(number: Int) at "/batches/{number}" in Shell {
  live shown = await Server.batch.get(number)
  live details = @shown.details

  <title>"{@details.variety}, batch {number}"</title>
  <header>
    <div class="titled">
      <Bouquet flower={@details.flower}/>
      <hgroup>
        <h1>{@details.variety}</h1>
        <p>
          "{@details.flower.label} from {@shown.grower}, set up on {locale.date(@shown.set_up_on)}"
          if not @details.lot.is_blank() { " · Lot {@details.lot}" }
        </p>
      </hgroup>
    </div>
  </header>
  <VaseTable vases={@shown.vases}/>
}
