// One run along a line, and its score.
import ./alight { Alighting, Halt, is_alighting }
import ./car { Aim, Car, Refusal, Spot, keeps_passengers }
import ./grid { Door }
import ./line { Line }
import ./moves { boarded, nudged }
import ./rider { Passenger, Rider }
import ./spring { sprung }

// A missed stop costs this many times the rider's fare, so it's worse than leaving them behind.
pub const miss_factor = 2

pub type Trip {
  pub readonly line: Line,
  pub readonly station: Size,
  pub readonly car: Car,
  // Who is still on this station's platform.
  pub readonly waiting: List<Passenger>,
  pub readonly pushes_left: Size,
  pub readonly carried: List<Passenger> = [],
  pub readonly missed: List<Passenger> = [],
}
  claim @station < @line.stations.size
  claim @pushes_left <= @line.stations[@station].pushes
  claim @car.length == @line.length
  claim every door: Door {
    @car.open_doors.has(door)
      == (@line.doors.has(door) and @line.stations[@station].sides.has(door.side))
  }
  // Riders get off, and stops are missed, only as the train arrives.
  claim every method except [depart] {
    keeps_passengers(old @car.riders, @car.riders)
      and @missed == old @missed
      and @station == old @station
      and @line == old @line
  }

pub type OutOfPushes {}

pub fn Trip.new(line: Line) -> Trip {
  claim result.score() == 0
  claim result.line == line and result.station == 0 and result.car.riders.is_empty()
  claim result.waiting == line.stations[0].waiting and result.pushes_left == line.stations[0].pushes

  first = line.stations[0]
  car = Car.new(line.length, line.open_doors(0))
  Trip { line, station: 0, car, waiting: first.waiting, pushes_left: first.pushes }
}

pub fn Trip.score(self) -> Int { fares(@carried) - miss_factor * fares(@missed) }

fn fares(passengers: [Passenger]) -> Int { passengers.sum(passenger => passenger.kind.fare) }

// How many were still on a platform when the train left it.
pub fn Trip.left_behind(self) -> Int {
  met = @line.stations[..@station + 1].sum(station => station.waiting.size)
  met - @carried.size - @waiting.size
}

pub fn Trip.is_over(self) -> Bool {
  // The game's claims call this too, and let any move be refused once it's true.
  claim result == (@line.stations.get(@station + 1) is none)

  @station == @line.stations.size - 1
}

// Whether this is the last station where riders board, since the line ends at the next.
pub fn Trip.is_at_last_boarding(self) -> Bool { @station == @line.stations.size - 2 }

// Boards the passenger at that index in `waiting`.
pub fn Trip.board(edit self, who: Size, spot: Spot, aim: Aim) {
  require who < @waiting.size
  claim if fails { self == old self }
  claim (fails OutOfPushes) == (old @pushes_left == 0)
  claim if succeeds {
    @score() == (old self).score() + (old @waiting)[who].kind.fare
      and @waiting == (old @waiting)[..who] + (old @waiting)[who + 1..]
      and @car.riders.size == old @car.riders.size + 1
      and @car.riders[@car.riders.size - 1].passenger == (old @waiting)[who]
      and @pushes_left == old @pushes_left - 1
  }

  spec passenger = (old @waiting)[who]
  claim if old @pushes_left > 0 and boarded(old @car, passenger, spot, aim) returns after {
    succeeds and @car.riders == after
  }

  claim if old @pushes_left > 0 and boarded(old @car, passenger, spot, aim) fails reason {
    fails Refusal(given) and given == reason
  }

  if @pushes_left == 0 { fail OutOfPushes {} }
  @car.board(@waiting[who], spot, aim)
  @carried.push(@waiting.remove(who))
  @pushes_left -= 1
}

pub fn Trip.nudge(edit self, spot: Spot, aim: Aim) {
  claim if fails { self == old self }
  claim (fails OutOfPushes) == (old @pushes_left == 0)
  claim if succeeds { @pushes_left == old @pushes_left - 1 }
  claim @score() == (old self).score() and @waiting == old @waiting
  claim if old @pushes_left > 0 and nudged(old @car, spot, aim) returns after {
    succeeds and @car.riders == after
  }

  claim if old @pushes_left > 0 and nudged(old @car, spot, aim) fails reason {
    fails Refusal(given) and given == reason
  }

  if @pushes_left == 0 { fail OutOfPushes {} }
  @car.nudge(spot, aim)
  @pushes_left -= 1
}

// Leaves whoever is still waiting, goes to the next station, and lets people off there.
pub fn Trip.depart(edit self) -> Alighting {
  require not @is_over()
  claim @station == old @station + 1 and @carried == old @carried and @line == old @line

  // Neither unused pushes nor those who were left waiting come along.
  claim @pushes_left == @line.stations[@station].pushes
  claim @waiting == @line.stations[@station].waiting

  claim every door: Door {
    @car.open_doors.has(door)
      == (@line.doors.has(door) and @line.stations[@station].sides.has(door.side))
  }

  claim is_alighting(
    Halt { station: @station, length: @car.length, open_doors: @car.open_doors },
    old @car.riders,
    result,
  )

  claim @car.riders == sprung(result.stayers, @car.floor())

  // The only points lost are for riders who are still aboard at their own stop.
  claim @score()
    == (old self).score()
      - 2 * result.stayers
        .filter(rider => rider.passenger.stop == @station)
        .sum(rider => rider.passenger.kind.fare)
  claim if every rider in @car.riders { rider.passenger.stop != @station } {
    @score() == (old self).score()
  }

  @station += 1
  alighting = @car.arrive(@station, @line.open_doors(@station))
  @missed.append(
    alighting.stayers
      .filter(rider => rider.passenger.stop == @station)
      .map(rider => rider.passenger)
  )
  @waiting = @line.stations[@station].waiting
  @pushes_left = @line.stations[@station].pushes
  alighting
}

// The riders who would be stuck at the next station, if the train left now.
pub fn Trip.stuck_next(self) -> List<Rider> {
  if @is_over() { return [] }
  var ahead = copy self
  ahead.depart().stayers.filter(rider => rider.passenger.stop <= ahead.station)
}
