// The searcher's notebook, which has one entry for each point that she has marked.
import ../paint/hooks
import ../paint/survey { hue_of }
import ../river/winding { Kind }
import ../search/things { Thing, details, outline }
import ../search/traits { reaches }
import ./game
import ./moves
import ./viewpoint
import ./words

pub view Notebook() {
  <aside class="notebook" aria-label="Notebook">
    <header>
      <h1>"Where Lost Boots Go"<span aria-hidden="true"><Picture thing={:boot}/></span></h1>
      if game.is_boot_up {
        <Ending/>
      } else {
        <p class="story">
          "Someone dropped a boot off the bridge, and it is still circling somewhere. Mark every still point, and the map will show where. Or mark a rock’s points to free its hook, and fish in a charted eddy."
        </p>
      }
      if not game.is_finished { <Reaches/> }
      <p class="hooks"><Hook/>"{game.hooks_held.with_noun("hook", "hooks")} in hand"</p>
    </header>
    <Chapter kind={:whirl} title="Whirls" advice="Foam goes round and round a whirl. Mark its eye.">
      for id in game.logbook.entries_of(game.river, :whirl) {
        index = game.river.eddies.find_where(eddy => eddy.whirl == id) else continue
        <li><WhirlEntry index={index}/></li>
      }
    </Chapter>
    <Chapter
      kind={:divide}
      title="Dividing points"
      advice="Foam slows, and parts two ways. Look on the rim of each eddy. Every pier and boulder has at least two."
    >
      for position, id in game.logbook.entries_of(game.river, :divide) key id {
        <li>
          <button class="plain entry" on.click={moves.visit(id)}>
            <span class="tag">"{position + 1}"</span>
            <span class="lines">
              <span>{words.whereabouts(game.river, id)}</span>
              <small class="bearings">
                {words.bearings(game.river, game.mystery, game.logbook, id)}
              </small>
            </span>
          </button>
        </li>
      }
    </Chapter>
    <footer>
      <span>{words.name_of(game.river.choice)}</span>
      if not game.logbook.entries.is_empty() {
        <button class="link" on.click={moves.start_again()}>"Start again"</button>
      }
    </footer>
  </aside>
}

view Reaches() {
  <div class="reaches">
    for index, reach in reaches key index {
      left = game.logbook.count_unmarked(game.river, reach)
      <button class="plain" class.done={left == 0} on.click={moves.visit_reach(index)}>
        <small>{reach.label}</small>
        <b>
          if left == 0 { "all found" } else { "{left} to find" }
        </b>
      </button>
    }
  </div>
}

view Ending() {
  live name = game.mystery.boots_haunt().name

  <div class="ending">
    <Picture thing={:boot}/>
    <p>
      if game.caught is some(caught) {
        <b>"Hooked in {@name}"</b>
        <span>{words.figures_at_catch(game.river, caught)}</span>
      } else {
        <b>"Found in {@name}"</b>
        <span>{words.figures_at_finish(game.logbook)}</span>
      }
    </p>
    <div class="row">
      <button class="primary" on.click={viewpoint.zoom(0.0)}>"See your map"</button>
      <button on.click={moves.visit_boot()}>"Watch the boot"</button>
    </div>
  </div>
}

view Chapter(kind: Kind, title: Str, advice: Str, children: view()) {
  live found = game.logbook.entries_of(game.river, kind).size
  live total = game.river.points.count(point => point.kind == kind)

  <section class="chapter chapter-{kind.name}">
    <h2>{title} <span>"{@found} of {@total}"</span></h2>
    <ol>children()</ol>
    if @found < @total { <p class="advice"><Sketch kind={kind}/>{advice}</p> }
  </section>
}

view WhirlEntry(index: Int) {
  live eddy = game.river.eddies[index]
  live haunt = game.mystery.haunts[index]
  live is_charted = game.logbook.has_charted(@eddy)
  live is_ruled_out = game.mystery.is_ruled_out(index, game.river, game.logbook)

  <button class="plain entry" class.ruled-out={@is_ruled_out} on.click={moves.visit(@eddy.whirl)}>
    <span class="portrait" style.background-color="hsl({hue_of(index)} 55% 80%)">
      if @is_charted {
        <Picture thing={@haunt.thing}/>
      } else {
        <span aria-hidden="true">"?"</span>
      }
    </span>
    <span class="lines">
      <span class="heading">
        <b id="eddy-{index}">{@haunt.name}</b>
        if @is_ruled_out { <small class="verdict">"no boot here"</small> }
      </span>
      <small class="traits">{@haunt.traits.map(it => it.label).join(", ")}</small>
      if @is_charted { <i class="clue">{words.testimony(@haunt)}</i> }
    </span>
  </button>
  if game.can_cast_into(index) {
    <button class="cast" aria-describedby="eddy-{index}" on.click={moves.cast_into(index)}>
      <Hook/>"Cast here"
    </button>
  } else if game.mystery.came_up_empty(index, game.logbook) {
    <p class="empty-cast"><Hook/>"The hook came up empty."</p>
  }
}

view Picture(thing: Thing) {
  <svg class="thing" viewBox="-17 -17 34 34" role="img" aria-label={thing.label}>
    <path d={outline(thing)} fill={thing.color}/>
    <path d={details(thing)} fill="none"/>
  </svg>
}

pub view Hook() {
  <svg class="hook" viewBox="-17 -17 34 34" aria-hidden="true">
    <path d={hooks.outline} stroke={hooks.steel}/>
  </svg>
}

// How the foam looks round each kind of point.
pub view Sketch(kind: Kind) {
  <svg class="sketch" viewBox="-24 -24 48 48" aria-hidden="true">
    <circle class="pool" r="24"/>
    match kind {
      :whirl => <path d="M7 0A7 6 0 1 1 0-6M-13 0A13 11 0 1 1 0 11M13 12A19 16 0 1 1 6-15"/>
      :divide => <path d="M-20-3Q-3-3-3-20M20-3Q3-3 3-20M-20 3Q-3 3-3 20M20 3Q3 3 3 20M-18-9Q-11-11-9-18M18-9Q11-11 9-18M-18 9Q-11 11-9 18M18 9Q11 11 9 18"/>
    }
    <circle class="eye" r="2.2"/>
  </svg>
}
