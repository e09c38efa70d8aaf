import test_tabs { css }
import ../helpers { take_example_apart }

with test_tabs

test "the example's innocence loses a corner with its clock" {
  tab = take_example_apart()
  score = css("#impression, #innocence, #corners")
  expect tab.texts(score)
    == ["Nothing to see here.", "99%", "Every corner has something to look at."]
  tab.click("Hide clock")
  expect tab.texts(score)
    == ["Guests notice nothing.", "94%", "It loses 5 points for 1 bare corner."]
}
