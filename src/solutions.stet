// A perfect run of each line. A search that has to answer at once might not find one.
import ./car { Aim }
import ./line { Line }
import ./lines
import ./plan { Step }
import ./trip { Trip }

// A push is written as who (their number in the queue, or 0 for a nudge), where (one of the
// spots where they fit, from 1) and the key for its aim. A slash closes the doors.
const perfect_runs: List<Text> = [
  "11w 21d 31d 31a 12w 12w 02w / 11d 12a 21w 11w / 12d 11d 11a /",
  "21d 21d 31d 11d 12a 11w / 11w 11d 11d 11w 11w / 21w 21a 11d 11w 11w /",
  "61a 42d 21d 32a 12d 11d 02a 01a / 41a 12a 11d 11d 11a / 11a 22w 22d 11d /",
  "72d 11a 42d 42d 14w 22d 11w 01w / 31d 11a 31a 11w 11a / 61d 51w 41a 14w 12a 12d 03d 04a / "
    + "21d 22a 11a 11d /",
  "42a 72d 52d 22d 21a 21a 12d 13a 01w / 61a 21d 11a 14d 13a 14d 23a 12a 01w / "
    + "52d 24a 52d 23a 22d 24d 12a 02w / 21a 31a 41a 11d 11d 11d 02d 11a 03a / "
    + "11a 42d 42d 12d 12w 12w /",
]

// Returns none for a line that isn't one of the game's own.
pub fn perfect_plan(line: Line) -> List<Step>? {
  var trip = Trip.new(line), steps = List<Step>()
  for word in perfect_runs[try lines.all.find(line)].words() {
    step = read_step(trip, word)
    trip = plan.after(trip, step) else panic("a step of a perfect run was refused")
    steps.push(step)
  }

  steps
}

fn read_step(trip: Trip, word: Str) -> Step {
  if word == "/" { return :close_doors }
  (who, spot) = (Int(word[0] - '0'), Int(word[1] - '1'))
  aim: Aim = match word[2] {
    'a' => :left
    'w' => :straight
    'd' => :right
    else => panic("a push has no known aim")
  }

  if who == 0 { return :nudge(trip.car.spots(1)[spot], aim) }
  passenger = trip.waiting[who - 1]
  :board(passenger, trip.car.spots(passenger.kind.width)[spot], aim)
}
