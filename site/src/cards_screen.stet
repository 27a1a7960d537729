// Cards to print and stand by a batch's vases. The judges read them, so a card has just what a
// judge's own screen does.
import icons { Icon }
import ../../src/batch
import ./bouquet { Bouquet }
import ./layout { Shell }

view CardsScreen(number: Int) at "/batches/{number}/cards" in Shell {
  live shown = await Server.batch.get(number)
  live flower = @shown.details.flower

  // A browser may print the title at the top of the sheet.
  <title>"Vase cards"</title>
  <header class="screen-only">
    <hgroup>
      <h1>"Vase cards"</h1>
      <p>
        "They don't name the grower or the variety. Take any sleeves and labels off the flowers too."
      </p>
    </hgroup>
    <div class="row">
      <a class="button" href="/batches/{number}">"Back to the batch"</a>
      <button class="primary" on.click={Window.print()}><Icon name={icons.printer}/>"Print"</button>
    </div>
  </header>
  <ul class="vase-cards">
    for vase in @shown.vases.filter(it => it.status is :standing) key vase.number {
      <li>
        <Bouquet flower={@flower}/>
        <div>
          <strong>"{vase.number}"</strong>
          <span>{@flower.label}</span>
        </div>
      </li>
    }
  </ul>
}
