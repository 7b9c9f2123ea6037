import test_tabs { css, wait }
import ../testing/searcher { arrive }

with test_tabs

test "the opening words and the guide explain fishing" {
  set_time_limit(120s)
  her = arrive()
  expect her.message().ends_with("you can fish for the boot.")
  expect her.tab.has_text(css(".story"), "free its hook, and fish in a charted eddy")
  her.tab.click("How to search")
  expect her.tab.has_text(css("dialog"), "Each cast spends a hook")
  her.tab.click("Keys")
  expect her.tab.is_visible("Cast at the cross")
}

test "on a small phone, the guide opens at its beginning" {
  set_time_limit(120s)
  her = arrive()
  her.tab.resize(360, 640)
  her.tab.click("How to search")
  wait(1s)
  expect her.tab.bounding_box(css("dialog h2")).y > 0.0 and her.tab.is_focused("Back to the river")
}
