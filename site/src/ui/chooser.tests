import test_tabs { css, wait }
import ../testing/places { first_whirl }
import ../testing/searcher { arrive }

with test_tabs

test "another river has a blank notebook, and Back returns to the old one" {
  set_time_limit(120s)
  her = arrive()
  her.click_place(first_whirl)
  her.tab.click("Hint")
  her.tab.click("Another river")
  her.tab.click("A whole day out: 11 eddies")
  her.tab.type("River number", "42")
  her.tab.click("Set out")
  wait(1s)
  expect her.tab.address() == "/?river=42&length=long"
  expect her.tallies()[0] == "0 of 11" and her.message().starts_with("Drag the map")
  her.tab.back()
  wait(1s)
  expect her.tallies() == ["1 of 4", "0 of 11"]
}

test "a number that names no river can't be set out for" {
  her = arrive()
  her.tab.click("Another river")
  for typed in ["", "0", "100000", "boot"] {
    her.tab.type("River number", typed)
    expect her.tab.is_disabled("Set out")
  }

  her.tab.click("Stay here")
  expect her.tab.address() == "/?river=1&length=short"
}

test "an address that names no river opens the last one" {
  set_time_limit(120s)
  her = arrive(address: "/?river=7&length=medium")
  for path in ["/", "/?river=-3", "/?river=boot&length=long"] {
    her.tab.visit(path)
    expect her.tallies()[0] == "0 of 7" and her.tab.address() == "/?river=7&length=medium"
  }
}

test "an address with a number and no known length opens a short river, whatever was open last" {
  set_time_limit(120s)
  her = arrive(address: "/?river=7&length=medium")
  for (path, name) in [
    ("/?river=8", "River 8 · A short stroll"),
    ("/?river=9&length=huge", "River 9 · A short stroll"),
  ] {
    her.tab.visit(path)
    expect her.tab.texts(css(".notebook footer span")) == [name]
  }
}
