import ./elephant
import ./innocence
import ./link
import ./puzzle { Puzzle }

test "the example is finished and innocent, and lacks only the chin" {
  expect Puzzle.of(parlor) is not none
  expect elephant.credited(parlor)
    == List.filled_by(43, index => index + 1).filter(number => number != 36)
  expect innocence.overall(innocence.judge(parlor)) == 99
}

test "hiding pieces gives the picture, the scores and the link that removing them does" (
  choices: List<u8>,
) {
  var hidden = copy parlor, removed = copy parlor
  for choice in choices {
    id = parlor.pieces[choice % 26].id
    hidden.set_hidden(id, true)
    removed.remove(id)
  }

  expect hidden.picture() == removed.picture()
  expect elephant.credited(hidden) == elephant.credited(removed)
  expect innocence.judge(hidden) == innocence.judge(removed)
  expect link.encode(hidden) == link.encode(removed)
}
