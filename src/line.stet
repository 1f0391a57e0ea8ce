// A subway line: its car, its stations, and who waits at each.
import ./grid { CarLength, Door, Side }
import ./rider { Passenger }

// The doors open on `sides`, and the attendant has time for `pushes` before they close.
pub data Station { name: Text, sides: List<Side>, pushes: Size = 0, waiting: List<Passenger> = [] }

pub data Line {
  name: Text,
  blurb: Text,
  length: CarLength,
  doors: List<Door>,
  stations: List<Station>,
} where stations.size >= 2

pub fn Line.open_doors(self, station: Size) -> List<Door> {
  @doors.filter(door => @stations[station].sides.has(door.side))
}

// The score for carrying everyone, with no stop missed.
pub fn Line.full_score(self) -> Int {
  @stations.sum(station => station.waiting.sum(passenger => passenger.kind.fare))
}

// Three stars for a perfect run, two for three quarters of its score, and one for half.
pub fn Line.stars(self, score: Int) -> Size {
  claim result <= 3
  claim (result >= 1) == (2 * score >= @full_score())
  claim (result >= 2) == (4 * score >= 3 * @full_score())
  claim (result == 3) == (score >= @full_score())

  full = @full_score()
  if score >= full {
    3
  } else if 4 * score >= 3 * full {
    2
  } else if 2 * score >= full {
    1
  } else {
    0
  }
}
