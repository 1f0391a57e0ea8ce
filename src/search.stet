// Looks for a good plan by a beam search, in which only the most promising trips go on after each
// step. Its work is limited by a count and not by the clock, so a trip always gets the same plan.
import ./car { Aim }
import ./outlook { Outlook }
import ./plan { Step }
import ./situation { Situation }
import ./rider { Passenger }
import ./trip { Trip, miss_factor }

// How many trips go on. The time that a search takes grows in step with this.
const beam_width = 100

// At the last station where riders board, this many pushes are few enough to try in every way.
const endgame_pushes = 3

// A trip that the search has reached, and the steps that led to it.
data Branch { trip: Trip, steps: List<Step> }

// A step that the branch at `parent` could take.
data Candidate { parent: Size, step: Step, worth: Int }

data Search { outlook: Outlook, is_endgame: Bool }

pub fn find_plan(trip: Trip) -> List<Step> {
  is_endgame = trip.is_at_last_boarding() and trip.pushes_left <= endgame_pushes
  search = Search { outlook: Outlook.new(trip.line), is_endgame }
  var branches: List<Branch> = [Branch { trip, steps: [] }]
  while not branches[0].trip.is_over() { branches = search.depart(search.push_on(branches)) }

  branches[0].steps
}

// Returns the branches that are worth keeping after any number of pushes at one station.
fn Search.push_on(self, take arrivals: List<Branch>) -> List<Branch> {
  var earlier = List<Branch>(), latest = arrivals
  for pushes_left in reverse 0..latest[0].trip.pushes_left {
    var candidates = List<Candidate>()
    for parent, branch in latest { @add_pushes(edit candidates, parent, branch.trip) }

    // The worth of an endgame's last push is exact, so the beam can't lose the best of those.
    count = if @is_endgame and pushes_left > 0 { candidates.size } else { beam_width }
    next = follow_best(latest, candidates, count)
    earlier.append(replace(edit latest, next))
  }

  earlier + latest
}

fn Search.depart(self, branches: [Branch]) -> List<Branch> {
  candidates = List.filled_by(branches.size, parent => {
    trip = branches[parent].trip
    risk = @outlook.risk(trip.car.riders, trip.station)
    Candidate { parent, step: :close_doors, worth: worth_of(trip.score(), risk, [], 0) }
  })

  // The worth of the last departure is exact, so only the best has to be played.
  is_last = branches[0].trip.is_at_last_boarding()
  follow_best(branches, candidates, if is_last { 1 } else { beam_width })
}

// Tries each push on a copy of the car alone, since most of them will be dropped.
fn Search.add_pushes(self, edit candidates: List<Candidate>, parent: Size, trip: Trip) {
  score = trip.score()
  var car = copy trip.car
  for who, passenger in trip.waiting {
    if trip.waiting[..who].has(passenger) { continue }

    others = trip.waiting[..who] + trip.waiting[who + 1..]
    for spot in trip.car.spots(passenger.kind.width) {
      for aim in Aim.all {
        car.board(passenger, spot, aim) catch refusal {
          if refusal is :jammed { break }  // They can't get in, whatever the aim.
          continue
        }

        risk = @outlook.risk(car.riders, trip.station)
        worth = worth_of(score + passenger.kind.fare, risk, others, trip.pushes_left - 1)
        candidates.push(Candidate { parent, step: :board(passenger, spot, aim), worth })
        car = trip.car
      }
    }
  }

  for spot in trip.car.spots(1) {
    for aim in Aim.all {
      car.nudge(spot, aim) catch _ { continue }
      risk = @outlook.risk(car.riders, trip.station)
      worth = worth_of(score, risk, trip.waiting, trip.pushes_left - 1)
      candidates.push(Candidate { parent, step: :nudge(spot, aim), worth })
      car = trip.car
    }
  }
}

// Ranks trips at the same station, in hundredths of a point. A risk counts for less while there's
// time to mend it. The weights were chosen by trying every first push of every line.
fn worth_of(score: Int, risk: outlook.Risk, waiting: [Passenger], pushes_left: Size) -> Int {
  still_to_board = waiting.first_items(pushes_left).sum(passenger => passenger.kind.fare)
  next_weight = if pushes_left == 0 { 100 * miss_factor } else { 100 }
  100 * score
    + 80 * still_to_board
    - next_weight * risk.next
    - 50 * risk.later
    - 20 * risk.in_doorways
}

// Takes the steps of the most worth, until they've led to `count` different situations.
fn follow_best(branches: [Branch], take candidates: List<Candidate>, count: Size) -> List<Branch> {
  candidates.sort_by_int(candidate => -candidate.worth)
  var best = List<Branch>(), seen = Set<Situation>()
  for candidate in candidates {
    if best.size == count { break }

    parent = branches[candidate.parent]
    trip = plan.after(parent.trip, candidate.step) else panic("a step that was tried is refused")
    if seen.add(Situation.new(trip)) {
      best.push(Branch { trip, steps: parent.steps + [candidate.step] })
    }
  }

  best
}
