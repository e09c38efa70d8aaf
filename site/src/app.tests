import test_tabs { css, open_tab }

with test_tabs

test "the page opens on an empty room, with the elephant's stretches numbered from 1" {
  tab = open_tab("/")
  expect tab.texts(css(".stretch text")) == List.filled_by(43, index => "{index + 1}")
  expect tab.count(css(".stretch.traced")) == 0
}
