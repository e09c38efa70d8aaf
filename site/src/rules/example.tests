import ./elephant
import ./innocence
import ./puzzle { Puzzle }

test "the example is finished and innocent, and lacks only the chin" {
  expect Puzzle.of(parlor) is not none
  expect elephant.credited(parlor)
    == List.filled_by(43, index => index + 1).filter(number => number != 36)
  expect innocence.overall(innocence.judge(parlor)) == 99
}
