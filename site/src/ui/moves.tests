import test_tabs { css, wait }
import ../testing/searcher { arrive, middle }

with test_tabs

test "a reach's tally takes the glass to that reach" {
  her = arrive()
  her.tab.click(css(".reaches button", showing: "lower reach"))
  wait(2s)
  for _ in 0..2 { her.tab.click("Hint") }
  wait(2s)
  her.click_canvas_pixel(middle)
  expect her.tab.texts(css(".reaches b")) == ["6 to find", "4 to find", "4 to find"]
}

test "sound that's turned off stays off" {
  her = arrive()
  expect her.tab.attribute("Sound", "aria-pressed") == "true"
  her.tab.click("Sound")
  her.tab.reload()
  expect her.tab.attribute("Sound", "aria-pressed") == "false"
}
