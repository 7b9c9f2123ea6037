// What the status line says. It tells of her latest move, or else how the search stands.
import ./address
import ./game
import ./words

pub var message: Text = words.welcome

// It never says the opposite of the notebook.
tested claim @message != if game.is_finished { words.welcome } else { words.ending(game.mystery) }

tested claim @message
  != if game.caught is none { words.hooked(game.mystery) } else { words.welcome }

// She may go to another river. Another tab may hook the boot, finish the map, or start it again.
task follow_the_search {
  restart on address.choice, game.is_finished, game.is_boot_up

  tell_how_it_stands()
}

pub fn say(news: Str) { @message = news }

pub fn tell_how_it_stands() {
  @message = if game.is_finished {
    words.ending(game.mystery)
  } else if game.is_boot_up {
    words.hooked(game.mystery)
  } else {
    words.welcome
  }
}
