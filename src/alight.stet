// Who gets off at a station. They leave one at a time, so each may clear the way for another.
import ./grid { CarLength, Door, Rect }
import ./rider { Rider, is_legal }
import ./route { Walker, is_shut_in, is_way_out }

// A car that has stopped at the station with that index on the line.
pub data Halt { station: Size, length: CarLength, open_doors: [Door] }

// The rider at `index` walks out of `crowd` along `route`.
pub data Exit { crowd: List<Rider>, index: Size, route: List<Rect> } where index < crowd.size

pub data Alighting { exits: List<Exit>, stayers: List<Rider> }

pub fn Halt.let_off(self, riders: [Rider]) -> Alighting {
  claim is_alighting(self, riders, result)
  claim if is_legal(riders, grid.floor_of(@length)) {
    is_legal(result.stayers, grid.floor_of(@length))
  }

  // Nobody vanishes, and nobody is put off before their stop.
  claim every rider in riders {
    if rider.passenger.stop > @station { result.stayers.has(rider) }
  }

  claim result.stayers.size + result.exits.size == riders.size

  var exits = List<Exit>(), stayers = copy riders
  while @next_exit(stayers) is some(exit) {
    invariant are_fair_exits(self, riders, exits, stayers)
      and stayers.size + exits.size == riders.size

    _ = stayers.remove(exit.index)
    exits.push(exit)
  }

  Alighting { exits, stayers }
}

fn Halt.next_exit(self, crowd: [Rider]) -> Exit? {
  claim if result is some(exit) { exit.crowd == crowd and is_fair_exit(self, exit) }
  claim if result is none { are_due_shut_in(self, crowd, crowd.size) }

  for index, rider in crowd {
    if rider.passenger.stop <= @station and @walker(rider, crowd).way_out() is some(route) {
      return Exit { crowd, index, route }
    }
  }

  none
}

fn Halt.walker(self, rider: Rider, crowd: [Rider]) -> Walker {
  // The claims below call this too, so it mustn't leave out a rider or a door.
  claim result.rider == rider and result.crowd == crowd
  claim result.length == @length and result.open_doors == @open_doors

  Walker { rider, crowd, length: @length, open_doors: @open_doors }
}

// Each rider who left was entitled to, and nobody who stayed could have followed them.
pub spec fn is_alighting(halt: Halt, riders: [Rider], alighting: Alighting) -> Bool {
  are_fair_exits(halt, riders, alighting.exits, alighting.stayers)
    and are_due_shut_in(halt, alighting.stayers, alighting.stayers.size)
}

// The exits lead from `riders` to `stayers`, and each takes just its own rider out of the crowd.
spec fn are_fair_exits(halt: Halt, riders: [Rider], exits: [Exit], stayers: [Rider]) -> Bool {
  every exit in exits { is_fair_exit(halt, exit) }
    and every i in 0..exits.size { is_crowd_after(riders, exits, i, exits[i].crowd) }
    and is_crowd_after(riders, exits, exits.size, stayers)
}

spec fn is_crowd_after(riders: [Rider], exits: [Exit], count: Int, crowd: [Rider]) -> Bool {
  exit = exits.get(count - 1) else return crowd == riders
  crowd == exit.crowd[..exit.index] + exit.crowd[exit.index + 1..]
}

spec fn is_fair_exit(halt: Halt, exit: Exit) -> Bool {
  exit.crowd[exit.index].passenger.stop <= halt.station
    and is_way_out(halt.walker(exit.crowd[exit.index], exit.crowd), exit.route)
}

// Of the first `count` riders, those whose stop has come have no way out.
spec fn are_due_shut_in(halt: Halt, crowd: [Rider], count: Int) -> Bool {
  every i in 0..crowd.size {
    if i < count and crowd[i].passenger.stop <= halt.station {
      is_shut_in(halt.walker(crowd[i], crowd))
    }
  }
}
