import test_tabs { css, open_tab, wait }

with test_tabs

test "a press drains the chamber that the valve is in" {
  tab = open_tab("/")
  expect tab.texts(css(".order")) == ["Drain 7"]
  tab.click("Press the valve")
  expect tab.texts(css(".order")) == ["Flood 7"]
  wait(600ms)
  expect tab.texts(css(".order")) == ["Flood 6"]
}
