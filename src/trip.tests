import ./line { Station }

const doorway = Spot { side: :bottom, column: 0 }

// The car is just as long as its one door, so a suitcase fills it from end to end.
fn shuttle(waiting: [Passenger], pushes: Size) -> Trip {
  stations: List<Station> = [
    Station { name: "A", sides: [:bottom], pushes, waiting },
    Station { name: "B", sides: [:bottom] },
    Station { name: "C", sides: [:bottom] },
    Station { name: "D", sides: [:bottom] },
  ]

  Trip.new(Line {
    name: "Shuttle",
    blurb: "",
    length: 2,
    doors: [Door { side: :bottom, left: 0 }],
    stations,
  })
}

const early = Passenger { kind: :commuter, stop: 1 }
const late = Passenger { kind: :suitcase, stop: 3 }

test "everyone carried to their stop earns their fare" {
  var trip = shuttle([early, late], 2)
  trip.board(1, doorway, :straight)
  trip.board(0, doorway, :straight)
  expect trip.stuck_next().is_empty()
  while not trip.is_over() { _ = trip.depart() }
  expect trip.score() == 30 and trip.line.full_score() == 30 and trip.car.riders.is_empty()
}

test "a missed stop is foreseen, and is charged once however far the rider is carried" {
  var trip = shuttle([early, late], 2)
  trip.board(0, doorway, :straight)
  trip.board(0, doorway, :straight)
  expect trip.stuck_next().map(rider => rider.passenger) == [early]

  for _ in 0..3 {
    _ = trip.depart()
    expect trip.score() == 10 and trip.missed == [early]
  }

  expect trip.is_over() and trip.car.riders.is_empty()
}

test "someone who is left on the platform earns nothing and costs nothing" {
  var trip = shuttle([early], 1)
  expect trip.left_behind() == 0
  _ = trip.depart()
  expect trip.score() == 0 and trip.waiting.is_empty() and trip.left_behind() == 1
}

test "boarding and nudging use up pushes, and a refusal doesn't" {
  var trip = shuttle([early, late], 2)
  expect trip.board(0, doorway, :left) fails car.Refusal.no_room_to_side
  trip.board(0, doorway, :straight)
  trip.nudge(doorway, :right)
  expect trip.board(0, doorway, :straight) fails OutOfPushes {}
  expect trip.nudge(Spot { side: :bottom, column: 1 }, :left) fails OutOfPushes {}
}
