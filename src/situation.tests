import ./car { Spot }
import ./lines
import ./rider { Kind }

// Boards two of that kind, one at each of those doors.
fn situation_after(kind: Kind, columns: [Int]) -> Situation {
  var line = copy lines.all[4]
  line.stations[0].waiting = List.filled(2, Passenger { kind, stop: 1 })
  var trip = Trip.new(line)
  for column in columns { trip.board(0, Spot { side: :bottom, column }, :straight) }
  Situation.new(trip)
}

test "the order of boarding makes a different situation only for coats" {
  kind = each(Kind.all)
  is_same = situation_after(kind, [2, 7]) == situation_after(kind, [7, 2])
  expect is_same == (kind is not :puffer | :parka)
}
