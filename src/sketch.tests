// Lets a test draw a crowd, with a character for each cell and a dot for empty floor.
import ./grid { Rect }
import ./rider { Kind, Passenger, Rider }

// A rider's letter gives their kind. Each kind has several, so that neighbors can be told apart.
fn kind_of(letter: u8) -> Kind {
  match letter {
    'a'..='m' => :commuter
    'P' | 'Q' | 'R' => :puffer
    'K' | 'L' => :parka
    'S' | 'Z' => :suitcase
    'C' | 'D' => :cello
    'T' | 'U' => :trunk
    else => panic("no kind is drawn with that letter")
  }
}

pub data Sketch { letters: List<u8> = [], riders: List<Rider> = [], length: grid.CarLength }

// Reads four rows that are separated by spaces.
pub fn read(rows: Str) -> Sketch {
  var sketch = Sketch { length: rows.find_or_end(' ') }
  for top, row in rows.words().list() {
    for left, letter in row.bytes {
      if letter == '.' { continue }
      if sketch.letters.find(letter) is some(index) {
        sketch.riders[index].place.right = left + 1
        sketch.riders[index].place.bottom = top + 1
      } else {
        place = Rect { left, top, right: left + 1, bottom: top + 1 }
        sketch.letters.push(letter)
        sketch.riders.push(Rider { passenger: Passenger { kind: kind_of(letter), stop: 1 }, place })
      }
    }
  }

  sketch
}

pub fn Sketch.index_of(self, letter: u8) -> Size {
  @letters.find(letter) else panic("that letter isn't in the sketch")
}

// Draws the same riders in their new places. A newcomer is drawn as N.
pub fn Sketch.redrawn(self, riders: [Rider]) -> Text {
  var rows = List.filled(grid.car_depth, List.filled(@length, u8('.')))
  for index, rider in riders {
    for row in rider.place.top..rider.place.bottom {
      for column in rider.place.left..rider.place.right {
        rows[row][column] = @letters.get(index) else 'N'
      }
    }
  }

  rows.map(row => row.utf8_lossy()).join(" ")
}
