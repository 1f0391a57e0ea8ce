import ./lines
import ./solutions

const doorway = Spot { side: :bottom, column: 1 }
const to_docks = Passenger { kind: :commuter, stop: 3 }

test "a plan is worth what it scores at the end of the line" {
  start = Trip.new(lines.all[0])
  boarding: List<Step> = [:board(to_docks, doorway, :straight), :nudge(doorway, :left)]
  expect final_score(start, coasting(start)) == 0
  expect final_score(start, boarding + coasting(start)) == 10
}

test "a plan has no score if a step is refused, or it ends anywhere but at the last station" {
  start = Trip.new(lines.all[0])
  wrong_steps: List<Step> = [
    :nudge(doorway, :left),
    :board(Passenger { kind: :trunk, stop: 3 }, doorway, :straight),
    :board(to_docks, Spot { side: :top, column: 1 }, :straight),
    :close_doors,
  ]

  expect final_score(start, [each(wrong_steps)] + coasting(start)) is none
  expect final_score(start, coasting(start)[1..]) is none
}

test "each line's perfect plan earns its full score" {
  scores =
    lines.all.filter_map(line => final_score(Trip.new(line), try solutions.perfect_plan(line)))
  expect scores == [130, 170, 280, 370, 580]
}
