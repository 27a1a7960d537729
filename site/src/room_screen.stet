// The keeper's view of today, from which they close it.
import avatar { Avatar }
import calls
import icons { Icon }
import locale
import widgets/dialog
import ../../src/closing
import ../../src/room { EndedVase, Panelist, Room, RoomVase }
import ./bouquet { Bouquet }
import ./layout { Shell }
import ./words

view RoomScreen() at "/room" in Shell {
  live today = await Server.room.today()
  live panel = await Server.room.panel()

  <title>"The test room"</title>
  <header>
    <hgroup>
      <h1>"The test room"</h1>
      <p>{locale.date(@today.closing.date, :full)}</p>
    </hgroup>
    <div class="row">
      <a class="button" href="/batches/new"><Icon name={icons.plus}/>"Set up a batch"</a>
      if not @today.is_closed and not @today.vases.is_empty() {
        <CloseButton today={@today} panel={@panel}/>
      }
    </div>
  </header>
  if @today.is_closed {
    <p class="alert success">"Today is closed, and its verdicts are final."</p>
  } else if not @today.vases.is_empty() {
    <Figures today={@today} panel={@panel}/>
  }
  <div class="room">
    <section>
      <h2>"On the shelves"</h2>
      if @today.vases.is_empty() {
        <p class="empty">"The shelves are empty. Set up a batch to begin a test."</p>
      }
      <ul class="shelves">
        for vase in @today.vases { <VaseTile vase={vase}/> }
      </ul>
    </section>
    <aside>
      <Panel panel={@panel} standing={@today.vases.size}/>
      if not @today.ended.is_empty() { <EndedList ended={@today.ended}/> }
    </aside>
  </div>
}

view Figures(today: Room, panel: List<Panelist>) {
  <dl class="stats">
    <div><dt>"Standing"</dt><dd>"{today.vases.size}"</dd></div>
    <div>
      <dt>"Judges done"</dt>
      <dd>"{panel.count(judge => judge.judged == today.vases.size)} of {panel.size}"</dd>
    </div>
    <div><dt>"Would end today"</dt><dd>"{today.closing.ending.size}"</dd></div>
    <div><dt>"No verdict yet"</dt><dd>"{count_undecided(today)}"</dd></div>
  </dl>
}

fn count_undecided(today: Room) -> Int { today.vases.count(vase => vase.verdict is :undecided) }

view CloseButton(today: Room, panel: List<Panelist>) {
  fn close_day() {
    // This is taken before asking, so it's just what the question describes.
    // allow(unchecked-edit): votes are meant to keep arriving as the keeper watches.
    seen = calls.Seen.of(today.closing)
    if await dialog.confirm(
      "Close the day?",
      detail: consequences(today, panel),
      accept: "Close it",
    ) {
      await Server.closing.close_day(seen)
    }
  }

  <button class="primary" on.click={await close_day()}>
    <Icon name={icons.lock}/>"Close the day"
  </button>
}

fn consequences(today: Room, panel: [Panelist]) -> Text {
  ending = today.closing.ending.map(number => "{number}")
  late = panel.filter(judge => judge.judged < today.vases.size).map(judge => judge.name)
  undecided = count_undecided(today)
  var sentences: List<Text> = [
    match ending.size {
      0 => "No vase will end."
      1 => "Vase {ending[0]} will end."
      else => "Vases {locale.list(ending)} will end."
    },
  ]

  if undecided > 0 {
    sentences.push("{undecided.with_noun("vase", "vases")} will get no verdict.")
  }

  if not late.is_empty() { sentences.push("Still judging: {locale.list(late)}.") }
  sentences.push("This can't be undone.")
  sentences.join(" ")
}

view VaseTile(vase: RoomVase) {
  <li class="card tile {vase.verdict.name}">
    <Bouquet flower={vase.flower} is_spent={vase.verdict is :discard}/>
    <div class="about">
      <h3><a href="/batches/{vase.batch}">"Vase {vase.number}"</a></h3>
      <p>{vase.variety}</p>
      <small class="muted">"Day {vase.day}"</small>
    </div>
    <div class="votes" aria-hidden="true">
      <span class="keeps" style.flex-grow={vase.keeps}></span>
      <span class="discards" style.flex-grow={vase.discards}></span>
    </div>
    <small class="tally">{words.tally(vase.keeps, vase.discards)}</small>
  </li>
}

view Panel(panel: List<Panelist>, standing: Int) {
  <section>
    <h2>"The panel"</h2>
    if panel.is_empty() {
      <p class="muted">"There are no judges yet. " <a href="/people">"Invite them."</a></p>
    }
    <ul class="list panel">
      for judge in panel {
        <li>
          <Avatar name={judge.name}/>
          <div>{judge.name}</div>
          <small class="number" class.success={judge.judged == standing}>
            "{judge.judged} of {standing}"
          </small>
        </li>
      }
    </ul>
  </section>
}

view EndedList(ended: List<EndedVase>) {
  <section>
    <h2>"To clear away"</h2>
    <ul class="list ended">
      for vase in ended {
        <li>
          <Bouquet flower={vase.flower} is_spent/>
          <div>
            <a href="/batches/{vase.batch}">"Vase {vase.number}"</a> <small>
              "Ended on {locale.date(vase.ended_on, :month_and_day)}"
            </small>
          </div>
          <span class="number">{words.days(vase.life)}</span>
        </li>
      }
    </ul>
  </section>
}
