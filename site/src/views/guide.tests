import test_tabs { css, open_tab }
import ../helpers { bookcase_by_front_leg, drawn_kinds, open_with, traced_numbers }
import ../rules/room { Room }

with test_tabs

test "the page opens on an empty room, with the elephant's stretches numbered from 1" {
  tab = open_tab("/")
  expect tab.texts(css(".stretch text")) == List.filled_by(43, index => "{index + 1}")
  expect tab.texts(css("#traced")) == ["0 of 43"]
  expect drawn_kinds(tab) == [] and traced_numbers(tab) == []
}

test "a stretch is drawn on the outline, with its number outside" {
  // Stretch 24 is the hind foot, which runs along y = 5400 from x = 6880 to 6120.
  tab = open_tab("/")
  foot = ".stretch:nth-of-type(24)"
  expect tab.attribute(css("{foot} path"), "d")
    == "M6817 5400L6690 5400L6563 5400L6437 5400L6310 5400L6183 5400"
  expect tab.attribute(css("{foot} text"), "x") == "6500"
  expect tab.attribute(css("{foot} text"), "y") == "5550"
}

test "the guide and the score show the stretches that a piece traces, once each" {
  copies = each(1, 3)
  tab = open_with(Room.furnished(List.filled(copies, bookcase_by_front_leg)))
  expect traced_numbers(tab) == ["8", "9", "33", "34", "35"]
  expect tab.texts(css("#traced")) == ["5 of 43"]
  expect tab.count(css(".stretches .traced")) == 5
  expect tab.count(css(".stretches .traced:nth-child(35)")) == 1
}

test "the guide can be turned off for a look at any time" {
  tab = open_tab("/")
  tab.click("Show the guide")
  expect tab.count(css(".guide")) == 0
    and tab.attribute("Show the guide", "aria-pressed") == "false"
  tab.press("g")
  expect tab.count(css(".guide")) == 1
}
