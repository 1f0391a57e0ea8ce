// The lines that can be played, from the easiest to the hardest.
import ./grid { Door, Side }
import ./line { Line, Station }
import ./rider { Kind, Passenger }

// There's time to board everyone, and for this many nudges.
const spare_pushes = 2

// Reads a word such as "cello:C". The stations' names begin with A, B, C and so on.
fn read_passenger(word: Str) -> Passenger {
  (name, some(letter)) = word.cut(':') else panic("a passenger has no stop")
  kind = Kind.from_name(name) else panic("a passenger is of no known kind")
  Passenger { kind, stop: Int(letter[0] - 'A') }
}

fn station(name: Str, side: Side, queue: Str) -> Station {
  waiting = queue.words().map(word => read_passenger(word))
  Station { name, sides: [side], pushes: waiting.size + spare_pushes, waiting }
}

fn terminus(name: Str) -> Station { Station { name, sides: Side.all } }

pub const all: List<Line> = [
  Line {
    name: "Sunday Shuttle",
    blurb: "One door, and a few quiet commuters. First on, last off.",
    length: 4,
    doors: [Door { side: :bottom, left: 1 }],
    stations: [
      station(
        "Alder Street",
        :bottom,
        "commuter:D commuter:D commuter:C commuter:D commuter:B commuter:B",
      ),
      station("Bank", :bottom, "commuter:D commuter:D commuter:C commuter:D"),
      station("Canal", :bottom, "commuter:D commuter:D commuter:D"),
      terminus("Docks"),
    ],
  },
  Line {
    name: "First Snow",
    blurb: "The coats are out, and coats squeeze.",
    length: 4,
    doors: [Door { side: :top, left: 1 }, Door { side: :bottom, left: 1 }],
    stations: [
      station("Aspen", :bottom, "commuter:B puffer:C parka:D commuter:C puffer:D commuter:B"),
      station("Birch Hill", :bottom, "commuter:C puffer:D commuter:D commuter:D commuter:C"),
      station("Cold Spring", :top, "puffer:D commuter:D commuter:D commuter:D commuter:D"),
      terminus("Deer Park"),
    ],
  },
  Line {
    name: "Airport Link",
    blurb: "Luggage doesn't squeeze, but it makes a fine plow.",
    length: 6,
    doors: [Door { side: :top, left: 3 }, Door { side: :bottom, left: 1 }],
    stations: [
      station("Avenue One", :bottom, "commuter:C suitcase:C puffer:C cello:D commuter:B trunk:B"),
      station("Bus Depot", :top, "cello:D suitcase:D suitcase:D trunk:D commuter:C"),
      station("Car Rental", :bottom, "suitcase:D puffer:D cello:D commuter:D"),
      terminus("Departures"),
    ],
  },
  Line {
    name: "Concert Night",
    blurb: "The whole cello section is going home.",
    length: 8,
    doors: [
      Door { side: :top, left: 3 },
      Door { side: :bottom, left: 1 },
      Door { side: :bottom, left: 5 },
    ],
    stations: [
      station("Arts Hall", :bottom, "cello:C cello:B cello:B suitcase:E cello:D cello:D parka:E"),
      station("Baroque", :top, "cello:E commuter:C trunk:D commuter:D commuter:E"),
      station("Chapel", :bottom, "commuter:E puffer:E commuter:E puffer:D cello:E cello:D"),
      station("Da Capo", :top, "commuter:E cello:E cello:E puffer:E"),
      terminus("Encore"),
    ],
  },
  Line {
    name: "Rush Hour",
    blurb: "There's always room for one more.",
    length: 10,
    doors: [
      Door { side: :top, left: 1 },
      Door { side: :top, left: 6 },
      Door { side: :bottom, left: 2 },
      Door { side: :bottom, left: 7 },
    ],
    stations: [
      station(
        "Atlas",
        :bottom,
        "commuter:F commuter:B commuter:B trunk:F puffer:B suitcase:C commuter:F suitcase:E",
      ),
      station(
        "Bourse",
        :top,
        "commuter:E parka:C commuter:E commuter:F commuter:E parka:D commuter:D commuter:F",
      ),
      station(
        "Central",
        :bottom,
        "puffer:F cello:E commuter:F commuter:D cello:D commuter:F suitcase:F",
      ),
      station("Dock St", :bottom, "suitcase:F trunk:E suitcase:F cello:F parka:F cello:F puffer:E"),
      station("Exchange", :top, "trunk:F commuter:F commuter:F commuter:F parka:F puffer:F"),
      terminus("Ferry"),
    ],
  },
]

// Each station but the last allows a push for everyone waiting, and two more.
claim has_two_spare_pushes

const has_two_spare_pushes = all.all(route => {
  route.stations[..route.stations.size - 1].all(stop => stop.pushes == stop.waiting.size + 2)
})
