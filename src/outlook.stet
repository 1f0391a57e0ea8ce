// A quick estimate of the stops that a crowd would miss, to guide the search for a tip.
//
// It's exact for the next station. After that it supposes that nobody boards, moves or springs
// back.
import ./grid { Door, Rect, car_depth, door_width }
import ./line { Line }
import ./rider { Kind, Rider }

// A set of the floor's cells, with four bits for each column, from the top row down.
type Cells = u64

const top_row: Cells = 0x1111_1111_1111_1111
const bottom_row: Cells = 0x8888_8888_8888_8888

// As deep as the deepest newcomer.
const doorway_depth = 2

pub type Outlook {
  floor: Cells,
  // For each station and kind, the corners from which that kind can step out.
  exits: List<List<Cells>>,
  // For each station, the floor that's just inside its open doors.
  doorways: List<Cells>,
}

pub data Risk {
  // The fares of those who would miss their stop at the next station, and at any after it.
  next: Int = 0,
  later: Int = 0,
  // A rider's fare for each station that they'd ride through in an open doorway.
  in_doorways: Int = 0,
}

pub fn Outlook.new(line: Line) -> Outlook {
  exits = List.filled_by(line.stations.size, station => {
    Kind.all.map(kind => exits_for(kind, line.open_doors(station)))
  })

  doorways = List.filled_by(line.stations.size, station => {
    var cells: Cells = 0
    for door in line.open_doors(station) { cells |= cells_inside(door, doorway_depth) }
    cells
  })

  Outlook { floor: cells_of(grid.floor_of(line.length)), exits, doorways }
}

fn exits_for(kind: Kind, doors: [Door]) -> Cells {
  var exits: Cells = 0
  for door in doors { exits |= corners(kind, cells_inside(door, kind.min_depth)) }
  exits
}

fn cells_inside(door: Door, depth: Int) -> Cells {
  top = if door.side is :top { 0 } else { car_depth - depth }
  cells_of(Rect { left: door.left, top, right: door.left + door_width, bottom: top + depth })
}

// What's at risk if the train leaves `station` with those riders.
pub fn Outlook.risk(self, riders: [Rider], station: Size) -> Risk {
  places = riders.map(rider => cells_of(rider.place))
  var free = @floor, risk = Risk {}
  for place in places { free &= ~place }

  for stop in station + 1..@exits.size {
    for index, rider in riders {
      if rider.passenger.stop > stop and (places[index] & @doorways[stop]) != 0 {
        risk.in_doorways += rider.passenger.kind.fare
      }
    }

    var missed = 0
    loop {
      free_before = free
      missed = 0
      for index, rider in riders {
        has_left = (free & places[index]) != 0
        if rider.passenger.stop > stop or has_left { continue }

        kind = rider.passenger.kind
        if can_leave(kind, places[index], free, @exits[stop][Int(kind)]) {
          free |= places[index]
        } else if rider.passenger.stop == stop {
          missed += kind.fare
        }
      }

      if free == free_before { break }
    }

    if stop == station + 1 { risk.next = missed } else { risk.later += missed }
  }

  risk
}

// Spreads out from the rider's place a cell at a time, in all four directions at once.
fn can_leave(kind: Kind, place: Cells, free: Cells, exits: Cells) -> Bool {
  room = corners(kind, free | place)
  var reached = corners(kind, place)
  while (reached & exits) == 0 {
    along = (reached << car_depth) | (reached >> car_depth)
    across = ((reached & ~bottom_row) << 1) | ((reached & ~top_row) >> 1)
    further = (along | across) & room & ~reached
    if further == 0 { return false }
    reached |= further
  }

  true
}

// The top left corner of each place in `cells` that has room for that kind at its smallest.
fn corners(kind: Kind, cells: Cells) -> Cells {
  var found = cells
  if kind.min_depth == 2 { found &= (found & ~top_row) >> 1 }
  if kind.min_width == 2 { found &= found >> car_depth }
  found
}

fn cells_of(place: Rect) -> Cells {
  rows = bits(place.top, place.bottom) * top_row
  rows & bits(place.left * car_depth, place.right * car_depth)
}

fn bits(from: Int, to: Int) -> Cells { (u64(1) << to) - (u64(1) << from) }
