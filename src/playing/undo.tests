// U and R, and the rider and the spot that are chosen after U or J.
import /src/car { Spot }
import ./openings { all_six }
import ./player { airport_link, play, right, sunday_shuttle }

test "undo and restart put the screen back" {
  expect play(sunday_shuttle, "a\ruu").screen == play(sunday_shuttle).screen
  expect play(sunday_shuttle, "a\rr").screen == play(sunday_shuttle).screen
}

test "like undo, a jump keeps the chosen rider and spot" {
  jumped = play(sunday_shuttle, "bw3{right}j").game()
  expect jumped.choice == 2 and jumped.spot.column == 2
  expect play(sunday_shuttle, "wwwwbr6j").game().choice == 1  // Only two are waiting there.
}

test "empty hands stay through U and J, so a nudge can be tried again" {
  (keys, column) = each(("1w0dua", 0), ("1wb0djd", 2))
  expect play(sunday_shuttle, keys).sees_all(["Score 10 of", "6 pushes left"])
  expect play(sunday_shuttle, keys).game().trip.car.riders.map(rider => rider.place.left)
    == [column]
}

test "empty hands stay at their spot through U, or go to the nearest if its door is shut" {
  stayed = play(airport_link, "1w0d{right}u").game()
  expect stayed.choice is none and stayed.spot == Spot { side: :bottom, column: 2 }

  expect play(airport_link, "\r0").game().spot == Spot { side: :top, column: 3 }
  moved = play(airport_link, "\r0u").game()
  expect moved.choice is none and moved.spot == Spot { side: :bottom, column: 2 }
}

test "U chooses rider 1 if hands were empty because nobody was waiting" {
  expect play(sunday_shuttle, all_six).game().choice is none
  expect play(sunday_shuttle, "{all_six}u").game().choice == 0
  expect play(sunday_shuttle, "{all_six}u").sees("Score 50 of")
  expect play(sunday_shuttle, "{all_six}uw").sees("Score 60 of")
}
