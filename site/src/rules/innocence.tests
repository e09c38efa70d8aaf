import ../helpers { at, doubts, dresser }
import ./furniture { Kind }
import ./placement { Placement }
import ./pose { Pose }

fn verdicts(pieces: [(Kind, Placement)]) -> List<Verdict> { judge(Room.furnished(pieces)) }

test "a piece from the shelf arrives innocent" {
  kind = each(Kind.all)
  expect doubts([(kind, Room().free_spot(kind))]) == [[]]
}

test "a hidden piece isn't judged, holds nothing up and furnishes no corner" {
  var room = Room.furnished([dresser, (:books, at(8600, 2895)), (:clock, at(900, 900))])
  expect overall(judge(room)) == 85
  for id in [1, 3] { room.set_hidden(id, true) }
  expect judge(room).map(verdict => verdict.doubts) == [[:misplaced(:surface)]]
  expect overall(judge(room)) == 40
}

test "a tilt or an odd size costs more the further it goes" {
  clock = at(8600, 1500)
  scores = [
    clock.turned_by(-10),
    clock.turned_by(-11),
    clock.turned_by(30),
    clock.turned_by(180),
    clock.sized(70),
    clock.sized(60),
    clock.sized(135),
    clock.sized(140),
    clock.sized(200).turned_by(90),
  ].map(placement => verdicts([(:clock, placement)])[0].innocence())
  expect scores == [100, 89, 70, 50, 100, 85, 100, 90, 15]
}

test "a piece is doubted if it's covered, or shows little but elephant" {
  expect doubts([(:teapot, at(8600, 4400)), dresser]) == [[:buried], []]
  expect doubts([dresser, (:teapot, at(8600, 4800))]) == [[], []]
  expect doubts([(:arc_lamp, at(6130, 3520))]) == [[:bare]]
}

test "how much of a piece is elephant goes by where the elephant is" {
  (lamp_x, expected) = each((6130, 0), (7130, 1))
  var room = Room(Pose { x: 5800 })
  room.add(:arc_lamp, at(lamp_x, 3520))
  expect judge(room)[0].doubts.count(doubt => doubt == :bare) == expected
}

test "the fourth of a kind is one too many" {
  cats = List.filled_by(5, index => (Kind.cat, at(1000 + index * 1200, 5900)))
  expect doubts(cats) == [[], [], [], [:repeated], [:repeated]]

  // The cats average 92, and only the bottom left corner has any.
  expect overall(verdicts(cats)) == 77
}

test "a room is wholly innocent only once its corners are furnished" {
  corners = [
    (Kind.clock, at(3100, 900)),
    (Kind.clock, at(6400, 900)),
    (Kind.cat, at(900, 5900)),
    (Kind.cat, at(9000, 5900)),
  ]
  expect overall(verdicts(corners)) == 100
  expect overall(verdicts(corners[1..])) == 95
  expect overall(verdicts([(:clock, at(3200, 900))])) == 80
}

test "each doubt costs what README.md says" {
  (doubt, cost) = each(
    (Doubt.misplaced(:floor), 40),
    (Doubt.cutting_through(:sofa), 40),
    (Doubt.tilted(180), 50),
    (Doubt.huge(65), 35),
    (Doubt.heaped, 25),
    (Doubt.buried, 25),
    (Doubt.bare, 25),
    (Doubt.repeated, 20),
  )
  piece = Piece { id: 1, kind: :cat, placement: at(0, 0) }
  expect Verdict { piece, doubts: [doubt] }.innocence() == 100 - cost
}
