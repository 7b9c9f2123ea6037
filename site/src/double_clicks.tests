// A double click does just what its first click does.
import test_tabs { css, wait }
import ./river/point { Point }
import ./searcher { Searcher, arrive, first_whirl }

with test_tabs

fn Searcher.double_click(self, button: Str) {
  wait(1s)
  @poke_twice(@middle_of(button))
  wait(1s)
}

test "a double click on a dialog's button doesn't mark the river behind it" {
  set_time_limit(120s)
  her = arrive()
  her.click(first_whirl)
  her.tab.click("Another river")
  her.double_click("Stay here")
  her.tab.click("Start again")
  her.double_click("Cancel")
  expect her.tallies() == ["1 of 4", "0 of 11"] and her.misses() == 0
  her.tab.click("Another river")
  her.tab.type("River number", "2")
  her.double_click("Set out")
  expect her.tab.address() == "/?river=2&length=short" and her.misses() == 0
}
