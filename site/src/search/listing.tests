import ../testing/fixtures { Saved, text_of }
import ./shelf { read_shelf }

fn listed_titles(saved: Str, recent: [Choice] = []) -> List<Text> {
  shelf = read_shelf(saved) else panic("not a shelf")
  list(shelf, recent).map(choice => title_of(choice, false))
}

expect listed_titles("\{}").is_empty()

test "misses and hints don't list a river, and nor does having been added to once" {
  saved = `{"1-short":{"misses":2,"hints":1},"2-short":{},"3-short":{"entries":[0]}}`
  recent = [Choice { number: 2 }, Choice { number: 4 }]
  expect listed_titles(saved, recent: recent) == ["3-short"]
}

fn one_mark_on(titles: [Str]) -> Text {
  text_of(titles.map(title => Saved { title, entries: [0] }))
}

test "the latest comes first, and older rivers come last, by number and then by length" {
  saved = one_mark_on(["10-short", "9-long", "9-short", "9-medium", "100-short", "2-long"])
  expect listed_titles(saved)
    == ["2-long", "9-short", "9-medium", "9-long", "10-short", "100-short"]
  var recent = List<Choice>()
  for number in [10, 100, 9, 10] { note_addition(edit recent, Choice { number }) }
  expect recent.map(it => it.number) == [100, 9, 10]
  expect listed_titles(saved, recent: recent)
    == ["10-short", "9-short", "100-short", "2-long", "9-medium", "9-long"]
}

test "a river with a logbook from before it was redrawn is listed once, by its new one" {
  expect listed_titles(one_mark_on(["18958-short", "18958-short-redrawn"])) == ["18958-short"]
  expect listed_titles(`{"18958-short":{"entries":[0]},"18958-short-redrawn":{}}`).is_empty()
}

test "a title that the page wouldn't have written lists nothing" {
  saved = one_mark_on(["01-short", "+1-short", "1-short-again", "1-wide", "0-short", "boot"])
  expect listed_titles(saved).is_empty()
}
