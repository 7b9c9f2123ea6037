// The dialog for going to another river.
import widgets/dialog
import ../river/river { Choice, Length, RiverNumber }
import ./address
import ./your_rivers { YourRivers }

pub view Chooser(on.close) {
  var number: RiverNumber? = RiverNumber.of(2 + Random.below(99_998))
  var length = address.choice.length
  live has_list = not your_rivers.listed.is_empty()

  fn set_out() {
    address.go_to(Choice { number: @number else return, length: @length })
    on.close()
  }

  fn go_back_to(choice: Choice) {
    if choice != address.choice { address.go_to(choice) }
    on.close()
  }

  <dialog.Dialog aria-label="Another river" class.with-list={@has_list} on.close={on.close()}>
    <form on.submit={set_out()}>
      <h2>"Another river"</h2>
      <p>"You’re on river {address.choice.number}. Its notebook is kept, should you come back."</p>
      <fieldset>
        <legend>"How long have you got?"</legend>
        for option in Length.all {
          <label>
            <input
              type="radio"
              name="length"
              checked={@length == option}
              on.change={@length = option}
            />
            "{option.label}: {option.eddy_count} eddies"
          </label>
        }
      </fieldset>
      <label class="river-number">
        "River number"
        <input inputmode="numeric" value={edit @number}/>
      </label>
      <p class="muted">
        "Rivers are numbered from 1 to 99999. To give a friend the same one, send them its address."
      </p>
      <footer>
        <button type="button" on.click={on.close()}>"Stay here"</button>
        <button class="primary" disabled={@number is none}>"Set out"</button>
      </footer>
    </form>
    if @has_list { <YourRivers on.choose={go_back_to(value)}/> }
  </dialog.Dialog>
}
