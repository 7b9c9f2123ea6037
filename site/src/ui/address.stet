// Which river is open. That's kept in the address, so a river can be shared, and Back works.
import json
import router
import ../river/river { Choice, Length, RiverNumber }

const last_river_key = "last-river"

// An address that names no river opens the one that was open last.
var resumed = json.try_decode<Choice>(Storage.get(:local, last_river_key) else "") else Choice {}

pub live choice = named_river() else @resumed

fn named_river() -> Choice? {
  number = try (try router.query("river")).to_int()
  length = Length.from_name(router.query("length") else "") else :short
  Choice { number: try RiverNumber.of(number), length }
}

task remember {
  restart on router.url

  _ = Storage.set(:local, last_river_key, json.encode(@choice))
  if named_river() is none { router.replace(link_to(@choice)) }
}

pub fn go_to(next: Choice) { router.push(link_to(next)) }

fn link_to(next: Choice) -> Href { "?river={next.number}&length={next.length.name}" }
