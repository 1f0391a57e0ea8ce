// A car full of riders, and what an attendant can do to it from the platform.
import ./alight { Alighting, Halt, is_alighting }
import ./grid { CarLength, Direction, Door, Rect, Side, car_depth, door_width }
import ./moves { boarded, inside, is_clear, is_open, nudged, one_push, pushes, sideways, stands_at }
import ./push { Push }
import ./rider { Passenger, Rider, are_apart, has_stated_size, is_legal, is_rigid }
import ./spring { has_only_grown, is_settled, spring_back, sprung }

pub type Car {
  pub readonly length: CarLength,
  pub readonly open_doors: List<Door>,
  pub readonly riders: List<Rider> = [],
}
  claim is_legal(@riders, grid.floor_of(@length))
  claim is_settled(@riders, grid.floor_of(@length))

pub fn Car.new(length: CarLength, open_doors: [Door]) -> Car { Car { length, open_doors } }

pub fn Car.floor(self) -> Rect { grid.floor_of(@length) }

// Where the attendant stands: outside that wall, facing that column.
pub data Spot { side: Side, column: Int }

// Left and right are as they're seen on the screen, at either wall.
pub type Aim = left | straight | right

pub type Refusal = out_of_reach | nobody_there | jammed | no_room_to_side | springs_back

table direction_of(aim: Aim, side: Side) -> Direction {
  :left     | _       => :left
  :right    | _       => :right
  :straight | :top    => :down
  :straight | :bottom => :up
}

// Whether an open door spans `width` columns, starting at the spot.
pub fn Car.is_doorway(self, spot: Spot, width: Size) -> Bool {
  claim if width > 0 { result == is_open(self, spot, width) }

  0 <= spot.column <= @length - width and @open_doors.any(door => {
    door.side == spot.side and door.left <= spot.column <= door.left + door_width - width
  })
}

// Every spot where something that wide fits through an open door, the top wall's first.
pub fn Car.spots(self, width: Size) -> List<Spot> {
  var spots = List<Spot>()
  for side in Side.all {
    for column in 0..@length {
      spot = Spot { side, column }
      if @is_doorway(spot, width) { spots.push(spot) }
    }
  }

  spots
}

// Pushes the passenger straight in through the door, and then once to the side if the aim says so.
// Their coat may take a push by squeezing. If any of the pushes jams, none is made.
pub fn Car.board(edit self, passenger: Passenger, spot: Spot, aim: Aim) {
  claim terminates
  claim never panics except ["deep recursion"]
  claim if fails { self == old self }
  claim if succeeds { (old self).is_doorway(spot, passenger.kind.width) }
  claim if succeeds { @riders.size == old @riders.size + 1 }
  claim if succeeds { @riders[@riders.size - 1].passenger == passenger }
  claim keeps_passengers(old @riders, @riders)
  claim @length == old @length and @open_doors == old @open_doors
  claim if boarded(old self, passenger, spot, aim) returns after { succeeds and @riders == after }
  claim if boarded(old self, passenger, spot, aim) fails reason { fails reason }

  // Nobody is turned away from a clear doorway, and stepping into one disturbs nobody.
  claim if aim is :straight and is_clear(old self, passenger, spot) {
    succeeds and @riders == old @riders + [Rider { passenger, place: inside(passenger, spot) }]
  }

  // A puffer coat that gets in can always take the push to the side, if only by squeezing.
  claim if passenger.kind is :puffer { never fails :no_room_to_side }

  // A newcomer who can't squeeze ends up just where they were aimed.
  claim if succeeds and is_rigid(passenger) {
    @riders[@riders.size - 1].place
      == if sideways(aim) is some(direction) {
        inside(passenger, spot).slid(direction)
      } else {
        inside(passenger, spot)
      }
  }

  kind = passenger.kind
  if not @is_doorway(spot, kind.width) { fail Refusal.out_of_reach }

  top = if spot.side is :top { -kind.depth } else { car_depth }
  place = Rect { left: spot.column, top, right: spot.column + kind.width, bottom: top + kind.depth }
  newcomer = @riders.size
  var crowd = @riders + [Rider { passenger, place }]
  inward = direction_of(:straight, spot.side)
  spec start = crowd
  for steps in 0..kind.depth {
    invariant pushes(start, @floor(), newcomer, inward, steps) == crowd
    invariant crowd.size == newcomer + 1 and keeps_passengers(@riders, crowd)
    invariant are_apart(crowd) and every rider in crowd { has_stated_size(rider) }
    invariant every i in 0..newcomer { @floor().contains(crowd[i].place) }
    invariant is_entering(crowd[newcomer], passenger, place, inward, steps, @floor())
    invariant if is_clear(self, passenger, spot) {
      crowd[newcomer].place.depth() == kind.depth
        and every i in 0..newcomer { crowd[i] == @riders[i] }
    }

    crowd = pushed(crowd, @floor(), newcomer, inward)
  }

  // Without this step, the proof about a clear doorway is a long search.
  prove if is_clear(self, passenger, spot) {
    crowd[newcomer].place == inside(passenger, spot) and is_settled(crowd, @floor())
  }

  if aim is not :straight {
    crowd = pushed(crowd, @floor(), newcomer, direction_of(aim, spot.side)) catch _ {
      fail Refusal.no_room_to_side
    }
  }

  @riders = spring_back(crowd, @floor())
}

// The index in `riders` of whoever stands just inside that spot.
pub fn Car.rider_at(self, spot: Spot) -> Size? {
  require 0 <= spot.column < @length
  claim result == @riders.find_where(rider => stands_at(rider, spot))
  claim every i, rider in @riders { stands_at(rider, spot) == (result == i) }

  top = if spot.side is :top { 0 } else { car_depth - 1 }
  doorway = Rect { left: spot.column, top, right: spot.column + 1, bottom: top + 1 }
  @riders.find_where(rider => rider.place.contains(doorway))
}

// Pushes whoever stands in the doorway at that spot by one cell.
pub fn Car.nudge(edit self, spot: Spot, aim: Aim) {
  claim terminates
  claim never panics except ["deep recursion"]
  claim if fails { self == old self }
  claim if succeeds { (old self).is_doorway(spot, 1) }
  claim @riders.size == old @riders.size and keeps_passengers(old @riders, @riders)
  claim @length == old @length and @open_doors == old @open_doors
  claim if nudged(old self, spot, aim) returns crowd { succeeds and @riders == crowd }
  claim if nudged(old self, spot, aim) fails reason { fails reason }

  // A nudge is never spent on nothing.
  claim if succeeds { @riders != old @riders }

  // Of those who can't squeeze, the one at the spot goes one cell that way, and so does any other
  // who moves.
  claim if succeeds {
    every i, before in old @riders {
      if is_rigid(before.passenger) and (stands_at(before, spot) or @riders[i] != before) {
        @riders[i].place == before.place.slid(sideways(aim) else moves.inward(spot.side))
      }
    }
  }

  if not @is_doorway(spot, 1) { fail Refusal.out_of_reach }

  first = @rider_at(spot) else fail Refusal.nobody_there
  squeezed = pushed(@riders, @floor(), first, direction_of(aim, spot.side))
  crowd = spring_back(squeezed, @floor())

  // Without this step, the proof about those who can't squeeze is a long search.
  prove every i, rider in squeezed {
    if is_rigid(rider.passenger) { crowd[i] == rider }
  }

  if crowd == @riders { fail Refusal.springs_back }
  @riders = crowd
}

// Opens those doors at a station, and lets people off. Coats spring back once the last has left.
pub fn Car.arrive(edit self, station: Size, open_doors: [Door]) -> Alighting {
  claim terminates
  claim never panics
  claim is_alighting(Halt { station, length: @length, open_doors }, old @riders, result)
  claim has_only_grown(result.stayers, @riders)
  claim @riders == sprung(result.stayers, grid.floor_of(@length))
  claim @open_doors == open_doors and @length == old @length

  alighting = Halt { station, length: @length, open_doors }.let_off(@riders)
  @riders = spring_back(alighting.stayers, @floor())
  @open_doors = open_doors
  alighting
}

fn pushed(riders: [Rider], floor: Rect, first: Size, direction: Direction) -> List<Rider> {
  claim if one_push(riders, floor, first, direction) is some(crowd) {
    succeeds and result == crowd
  } else {
    fails :jammed
  }

  Push { riders, floor, first: riders[first], direction }.outcome() else fail Refusal.jammed
}

// Everyone who was aboard still is, with the same stop.
pub spec fn keeps_passengers(before: [Rider], after: [Rider]) -> Bool {
  before.size <= after.size
    and every i in 0..before.size { after[i].passenger == before[i].passenger }
}

// The rider began at `start`, has taken that many steps inward, and hasn't passed the far wall.
spec fn is_entering(
  rider: Rider,
  passenger: Passenger,
  start: Rect,
  inward: Direction,
  steps: Int,
  floor: Rect,
) -> Bool {
  rider.passenger == passenger
    and rider.place.left == start.left
    and rider.place.right == start.right
    and rider.place.back(inward) == start.back(inward) + steps
    and rider.place.front(inward) <= floor.front(inward)
}
