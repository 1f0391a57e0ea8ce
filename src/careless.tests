// Careless play, which gives other tests their positions, and a slow model of the best play.
import random
import ./car { Aim, Spot }
import ./grid { Side }
import ./line { Line }
import ./trip { Trip }

// The trip after each push that isn't refused. This tries every rider at every cell of both walls,
// so that it shares no shortcut with the search.
pub fn after_each_push(trip: Trip) -> List<Trip> {
  var trips = List<Trip>(), next = trip
  for side in Side.all {
    for column in 0..trip.line.length {
      spot = Spot { side, column }
      for aim in Aim.all {
        for who in 0..=trip.waiting.size {
          {
            if who < trip.waiting.size { next.board(who, spot, aim) } else { next.nudge(spot, aim) }
          } catch _ {
            continue
          }

          trips.push(replace(edit next, trip))
        }
      }
    }
  }

  trips
}

// Pushes at random until that many pushes are left at that station, or no push can be made there.
pub fn play_until(line: Line, station: Size, pushes_left: Size, edit rng: random.Rng) -> Trip {
  var trip = Trip.new(line)
  loop {
    unused = if trip.station == station { pushes_left } else { rng.below(5) }
    while trip.pushes_left > unused {
      choices = after_each_push(trip)
      trip = rng.choice(choices) else break
    }

    if trip.station == station { return trip }
    _ = trip.depart()
  }
}

// The best final score from the last station where riders board, found by trying every way to play.
pub fn best_ending(trip: Trip) -> Int {
  var ended = copy trip
  _ = ended.depart()
  var best = ended.score()
  if trip.pushes_left > 0 {
    for next in after_each_push(trip) { best = max(best, best_ending(next)) }
  }

  best
}
