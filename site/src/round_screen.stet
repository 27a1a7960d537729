// A judge's daily round. It's meant for a phone, in the hand of someone walking along the shelves.
import icons { Icon }
import locale
import time { Date }
import ../../share/flowers { Flaw }
import ../../src/judging { RoundVase }
import ../../src/vase { Vote }
import ./bouquet { Bouquet }
import ./layout { Shell }

view RoundScreen() at "/round" in Shell {
  live round = await Server.judging.round()
  live left = @round.vases.filter(vase => vase.my_vote is none)
  live done = @round.vases.size - @left.size

  <title>"Today's round"</title>
  <hgroup>
    <h1>"Today's round"</h1>
    <p>{locale.date(@round.date, :full)}</p>
  </hgroup>
  if @round.is_closed {
    <p class="alert">
      "Today has been closed, so its votes are final. The next round is tomorrow."
    </p>
  } else if not @round.vases.is_empty() {
    <div class="round-progress">
      <p role="status">"{@done} of {@round.vases.size} judged"</p>
      <progress aria-label="Vases judged" max={@round.vases.size} value={@done}></progress>
      if @left.first() is some(next) {
        <a href="#vase-{next.number}">"Next: vase {next.number}"</a>
      } else {
        <span class="success">"All done"</span>
      }
    </div>
  }
  if @round.vases.is_empty() {
    <p class="empty">"There are no vases in the room right now."</p>
  }
  <ul class="ballots">
    for vase in @round.vases {
      <Ballot vase={vase} date={@round.date} is_closed={@round.is_closed}/>
    }
  </ul>
}

// A vote shows at once, and goes back with a notice if the server refuses it.
view Ballot(vase: RoundVase, date: Date, is_closed: Bool) {
  live vote = if Server.judging.vote.pending_for(vase.number) is some(sent) {
    sent.vote
  } else {
    vase.my_vote
  }

  live is_kept = @vote is some(:keep)
  live is_discarded = @vote is some(:discard(_))

  fn cast(choice: Vote?) { Server.judging.vote(vase.number, date, choice) }

  <li
    id="vase-{vase.number}"
    class="card ballot"
    class.kept={@is_kept}
    class.discarded={@is_discarded}
  >
    <Bouquet flower={vase.flower} is_spent={@is_discarded}/>
    <hgroup>
      <h2>"Vase {vase.number}"</h2>
      <p>{vase.flower.label}</p>
    </hgroup>
    <div class="choices">
      <button
        class="keep"
        aria-label="Keep vase {vase.number}"
        aria-pressed={@is_kept}
        disabled={is_closed}
        on.click={cast(:keep)}
      >
        <Icon name={icons.check}/>"Keep"
      </button>
      <button
        class="discard"
        aria-label="Discard vase {vase.number}"
        aria-pressed={@is_discarded}
        disabled={is_closed}
        on.click={if not @is_discarded { cast(:discard(none)) }}
      >
        <Icon name={icons.x}/>"Discard"
      </button>
    </div>
    <div class="afterthoughts">
      if @vote is some(:discard(flaw)) {
        <select
          aria-label="Main flaw of vase {vase.number}"
          disabled={is_closed}
          value={flaw}
          on.change={cast(:discard(value))}
        >
          <option value="">"Main flaw…"</option>
          for choice in Flaw.all { <option value={choice.name}>{choice.label}</option> }
        </select>
      } else if @vote is none {
        <small class="muted">
          if is_closed { "You didn't vote." } else { "Would you keep it at home?" }
        </small>
      }
      if @vote is not none and not is_closed {
        <button
          class="link end"
          aria-label="Take back your vote on vase {vase.number}"
          on.click={cast(none)}
        >
          "Take back"
        </button>
      }
    </div>
  </li>
}
