// The forms in which a keeper says where a batch came from.
import calls { Edit }
import editing { Draft }
import form_state
import router
import text_search
import widgets/combobox
import widgets/dialog
import ../../share/flowers { Flower }
import ../../src/batch { AtStake }
import ../../src/batches { Choices, Details, GrowerChoice }
import ./layout { Field, Shell }

const most_suggestions = 50

view NewBatchScreen() at "/batches/new" in Shell {
  live choices = await Server.batches.choices()
  var draft = Draft<Details>.blank().preset((edit new) => new.flower.set(:rose))

  <title>"Set up a batch"</title>
  <hgroup>
    <h1>"Set up a batch"</h1>
    <p>"Each vase gets the next free number, and today is its day 0."</p>
  </hgroup>
  if @choices.growers.is_empty() {
    <p class="empty">
      <span>"There are no growers yet. " <a href="/people">"Invite one"</a> " first."</span>
    </p>
  } else {
    <form
      class="card short-form"
      edits={edit @draft}
      key={1}
      on.submit={
        number = await Server.batches.set_up(form)
        router.push("/batches/{number}")
      }
    >
      <DetailFields draft={edit @draft} choices={@choices}/>
      <Field label="Number of vases" name="count" type="number" value="5" required/>
      <footer>
        <button type="button" on.click={router.push("/batches")}>"Cancel"</button>
        <button class="primary">"Set up vases"</button>
      </footer>
    </form>
  }
}

view CorrectBatchScreen(number: Int) at "/batches/{number}/label" in Shell {
  live shown = await Server.batch.get(number)
  live choices = await Server.batches.choices()
  live saved = combobox.Option { value: @shown.details.grower_id else "", label: @shown.grower }
  var draft = Draft.of(@shown.details)

  <title>"Correct the label"</title>
  <hgroup>
    <h1>"Correct the label"</h1>
    <p>"The batch's results will move to the grower and the variety that you choose."</p>
  </hgroup>
  <form
    class="card short-form"
    edits={edit @draft}
    key={number}
    on.submit={await correct(number, form)}
  >
    <DetailFields draft={edit @draft} choices={@choices} saved={@saved}/>
    <footer>
      <button type="button" on.click={router.push("/batches/{number}")}>"Cancel"</button>
      <button class="primary">"Save"</button>
    </footer>
  </form>
}

// The server refuses to end a certificate that the keeper wasn't warned of, and more may be at
// stake by the time that they answer. So this asks until it's saved, or they cancel.
fn correct(number: Int, change: Edit<Details>) {
  var warned = List<Text>()
  loop {
    _ = await Server.batch.correct(number, change, warned) catch e {
      if e.code != "unwarned" { fail e }
      at_stake = await Server.batch.at_stake(number, form_state.typed(change))
      if not at_stake.is_empty() and not await agrees_to_end(at_stake) { return }
      warned = at_stake.flat_map(it => it.codes)
      continue
    }

    return router.push("/batches/{number}")
  }
}

fn agrees_to_end(at_stake: List<AtStake>) -> Bool {
  count = at_stake.sum(it => it.codes.size)
  whose =
    at_stake.map(it => "{it.codes.size.with_commas()} of {it.grower}'s certificates").join(" and ")
  await dialog.confirm(
    "End {count.with_noun("valid certificate", "valid certificates")}?",
    detail: "This correction would end {whose}. Buyers who open one will see that it's not valid. Correcting it back won't restore them.",
    accept: "Save anyway",
    is_destructive: true,
  )
}

// `saved` is the batch's present grower, who isn't among the choices if they've left.
view DetailFields(edit draft: Draft<Details>, choices: Choices, saved: combobox.Option? = none) {
  var grower_search = ""
  live growers = choices.growers.map(option_for)
  live found = @growers.filter(option => text_search.contains(option.label, @grower_search))

  <div>
    <label>
      "Grower"
      <combobox.SelectField
        value={edit @draft.grower_id}
        options={first_few(@found)}
        saved={
          @growers.first_where(option => @draft.grower_id.value() == some(option.value)) else saved
        }
        not_an_option="Choose a grower from the list."
        on.search={@grower_search = value}
        required
      />
    </label>
  </div>
  <div>
    <label>
      "Flower"
      <select value={edit @draft.flower}>
        for flower in Flower.all { <option value={flower.name}>{flower.label}</option> }
      </select>
    </label>
    <small class="muted">"The judges see the flower, and nothing else from this form."</small>
  </div>
  <VarietyField draft={edit @draft} choices={choices}/>
  <Field label="Lot (optional)" value={edit @draft.lot} autocomplete="off"/>
}

fn option_for(grower: GrowerChoice) -> combobox.Option {
  // Those who once joined by themselves chose their own names, so the address has to come first.
  claim result.value == grower.id and result.label.starts_with("{grower.email} ")

  combobox.Option { value: grower.id, label: "{grower.email} ({grower.name})" }
}

// Suggests the varieties that the room knows, since a misspelled one would get a promise of its
// own.
view VarietyField(edit draft: Draft<Details>, choices: Choices) {
  live typed = @draft.variety.text()
  live suggested = choices.varieties.filter(variety => {
    @draft.flower.value() == variety.flower and text_search.contains(variety.name, @typed)
  })

  <div>
    <label>
      "Variety"
      <combobox.Combobox
        text={@typed}
        options={first_few(@suggested.map(variety => variety.name))}
        no_options=""
        form-part={edit @draft.variety}
        on.input={editing.enter(edit @draft.variety, value)}
        on.pick={editing.enter(edit @draft.variety, value)}
        required
      >
        view row(name) { {name} }
      </combobox.Combobox>
    </label>
  </div>
}

fn first_few<T: Copy + Owned>(options: [T]) -> List<T> {
  options[..min(options.size, most_suggestions)]
}
