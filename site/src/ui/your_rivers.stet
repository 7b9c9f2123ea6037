// The list of the rivers that she has searched.
import ../river/river { Choice }
import ./address
import ./searched
import ./words

pub view YourRivers(on.choose: Choice) {
  <section class="your-rivers" aria-labelledby="your-rivers">
    <h3 id="your-rivers">"Your rivers"</h3>
    <ul tabindex="-1">
      for choice in searched.rivers key choice row_height 52 {
        <li><Line choice={choice} on.choose={on.choose(choice)}/></li>
      }
    </ul>
  </section>
}

view Line(choice: Choice, on.choose) {
  task fill_in { await searched.look_up(choice) }

  <button class="plain line" on.click={on.choose()}>
    <b>{words.name_of(choice)}</b>
    if choice == address.choice { <small class="here">"You’re here"</small> }
    <span class="standing">
      if searched.standing_on(choice) is some(standing) {
        {words.about_standing(standing)}
      } else {
        "…"
      }
    </span>
  </button>
}
