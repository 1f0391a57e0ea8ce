import ./rider { Kind }
import ./sketch

const top_door = Door { side: :top, left: 1 }
const bottom_door = Door { side: :bottom, left: 1 }

fn car_of(crowd: sketch.Sketch) -> Car {
  proved require is_legal(crowd.riders, grid.floor_of(crowd.length))
  proved require is_settled(crowd.riders, grid.floor_of(crowd.length))

  Car { length: crowd.length, open_doors: [top_door, bottom_door], riders: crowd.riders }
}

fn below(column: Int) -> Spot { Spot { side: :bottom, column } }

fn above(column: Int) -> Spot { Spot { side: :top, column } }

fn after_boarding(rows: Str, kind: Kind, spot: Spot, aim: Aim) -> Text {
  crowd = sketch.read(rows)
  var car = car_of(crowd)
  car.board(Passenger { kind, stop: 1 }, spot, aim)
  crowd.redrawn(car.riders)
}

fn after_nudge(rows: Str, spot: Spot, aim: Aim) -> Text {
  crowd = sketch.read(rows)
  var car = car_of(crowd)
  car.nudge(spot, aim)
  crowd.redrawn(car.riders)
}

const empty = ".... .... .... ...."

test "a rider steps into the doorway, and then to the side that was aimed at" {
  expect after_boarding(empty, :commuter, below(1), :straight) == ".... .... .... .N.."
  expect after_boarding(empty, :commuter, below(1), :left) == ".... .... .... N..."
  expect after_boarding(empty, :commuter, above(2), :right) == "...N .... .... ...."
  expect after_boarding(empty, :trunk, above(1), :left) == "NN.. NN.. .... ...."
}

test "stepping in pushes the crowd as far as the newcomer is deep" {
  expect after_boarding(".... .... .... .ab.", :trunk, below(1), :straight) == ".... .ab. .NN. .NN."
  expect after_boarding(".a.. .... .... ....", :cello, above(1), :right) == "..N. ..N. .a.. ...."
}

test "a coat squeezes through the door where luggage can't" {
  rows = ".a.. .b.. .c.. ...."
  expect after_boarding(rows, :puffer, below(1), :straight) == ".a.. .b.. .c.. .NN."
  expect after_boarding(rows, :trunk, below(1), :straight) fails :jammed
}

test "if the step to the side is blocked, the step in is taken back" {
  var car = car_of(sketch.read(".... .... .... ab.."))
  before = car
  expect car.board(Passenger { kind: :commuter, stop: 1 }, below(1), :left) fails :no_room_to_side
  expect car == before
}

test "a puffer coat takes a blocked step to the side by squeezing, and nobody else can" {
  rows = ".... .... .... a..b"
  aim = each(Aim.left, :right)
  expect after_boarding(rows, :puffer, below(1), aim) == ".... .... .NN. aNNb"

  kind = each(Kind.commuter, :parka, :suitcase, :cello, :trunk)
  column = if aim is :left { 1 } else { 3 - kind.width }
  expect after_boarding(rows, kind, below(column), aim) fails :no_room_to_side
}

test "a parka doesn't get shallower to fit a gap at its side" {
  expect after_boarding(".... .... a... ....", :parka, below(1), :left) fails :no_room_to_side
  expect after_boarding(".b.. .c.. ad.. ....", :parka, below(1), :left) == ".b.. .c.. ad.. NN.."
}

test "an earlier coat takes the room that a blocked puffer coat gives up" {
  rows = ".... .... ...P a.bP"
  expect after_boarding(rows, :puffer, below(1), :straight) == ".... ..b. .NNP aNNP"
  expect after_boarding(rows, :puffer, below(1), :left) == ".... ..b. .NPP aNPP"
}

test "a rider has to fit within an open door" {
  expect after_boarding(empty, :commuter, below(each(-1, 0, 3, 4)), :straight) fails :out_of_reach
  expect after_boarding(empty, :suitcase, below(2), :straight) fails :out_of_reach

  var car = Car.new(4, [top_door])
  expect car.board(Passenger { kind: :commuter, stop: 1 }, below(1), :straight) fails :out_of_reach
}

test "a nudge reaches only someone who stands in the doorway" {
  expect after_nudge(".... .... .b.. .a..", below(1), :straight) == ".... .b.. .a.. ...."
  expect after_nudge("..SS .... .... ....", above(2), :left) == ".SS. .... .... ...."
  expect after_nudge(".... .... .a.. ....", below(1), :straight) fails :nobody_there
  expect after_nudge(".... .... .... a...", below(0), :right) fails :out_of_reach
}

test "nobody is pushed out through the door on the far side" {
  expect after_nudge(".a.. .b.. .c.. .d..", below(1), :straight) fails :jammed
}

test "a coat springs back when its neighbor is nudged away" {
  expect after_nudge(".... .... P... Pa..", below(1), :right) == ".... .... PP.. PPa."
}

test "a nudge that only dents a coat is refused" {
  expect after_nudge(".... .... PP.. PP..", below(1), :left) fails :springs_back
}

test "a dent counts as a nudge if an earlier coat takes the room" {
  expect after_nudge(".... .... PQQ. PQQa", below(1), :right) == ".... .... PPQ. PPQa"
}

// Returns the letters of those who get off by the bottom door at station 1, in the order that they
// leave. Those in `staying` are going to station 2.
fn leavers(rows: Str, staying: Str) -> Text {
  var crowd = sketch.read(rows)
  for letter in staying.bytes { crowd.riders[crowd.index_of(letter)].passenger.stop = 2 }
  var car = car_of(crowd)
  exits = car.arrive(1, [bottom_door]).exits
  letters = exits.map(exit => {
    crowd.letters[crowd.riders.find(exit.crowd[exit.index]) else panic("a stranger got off")]
  })

  letters.utf8_lossy()
}

test "a rider gets off after those ahead have left" {
  expect leavers(".a.. ebf. gch. idj.", staying: "efghij") == "dcba"
}

test "someone who is staying blocks those behind them" {
  expect leavers("kal. ebf. gch. idj.", staying: "cefghijkl") == "d"
}

test "luggage can jam a door even when everyone is leaving" {
  expect leavers("abcd efgh ijkl SSZZ", staying: "") == ""
}

test "a rider who was carried too far gets off at a later station" {
  var car = car_of(sketch.read(".... .... .... .a.."))
  expect car.arrive(1, []).exits.is_empty()
  expect car.arrive(2, [top_door]).exits.size == 1 and car.riders.is_empty()
}

test "a coat springs back only after everyone has walked past it" {
  var crowd = sketch.read(".... hb.. Pacd e.fg")
  for letter in "Pcdefgh".bytes { crowd.riders[crowd.index_of(letter)].passenger.stop = 2 }
  var car = car_of(crowd)
  expect car.arrive(1, [bottom_door]).exits.size == 2
  expect car.riders[1].place == Rect { left: 0, top: 2, right: 2, bottom: 3 }
}
