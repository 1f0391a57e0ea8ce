import ./rider { Kind }
import ./sketch

const top_door = Door { side: :top, left: 1 }
const bottom_door = Door { side: :bottom, left: 1 }

fn car_of(crowd: sketch.Sketch) -> Car {
  Car { length: crowd.length, open_doors: [top_door, bottom_door], riders: crowd.riders }
}

fn below(column: Int) -> Spot { Spot { side: :bottom, column } }

fn above(column: Int) -> Spot { Spot { side: :top, column } }

fn after_boarding(rows: Str, kind: Kind, spot: Spot, aim: Aim) -> Text {
  crowd = sketch.read(rows)
  var car = car_of(crowd)
  car.board(Passenger { kind, stop: 1 }, spot, aim)
  crowd.redrawn(car.riders)
}

fn after_nudge(rows: Str, spot: Spot, aim: Aim) -> Text {
  crowd = sketch.read(rows)
  var car = car_of(crowd)
  car.nudge(spot, aim)
  crowd.redrawn(car.riders)
}

const empty = ".... .... .... ...."

test "a rider steps into the doorway, and then to the side that was aimed at" {
  expect after_boarding(empty, :commuter, below(1), :straight) == ".... .... .... .N.."
  expect after_boarding(empty, :commuter, below(1), :left) == ".... .... .... N..."
  expect after_boarding(empty, :commuter, above(2), :right) == "...N .... .... ...."
  expect after_boarding(empty, :trunk, above(1), :left) == "NN.. NN.. .... ...."
}

test "stepping in pushes the crowd as far as the newcomer is deep" {
  expect after_boarding(".... .... .... .ab.", :trunk, below(1), :straight) == ".... .ab. .NN. .NN."
  expect after_boarding(".a.. .... .... ....", :cello, above(1), :right) == "..N. ..N. .a.. ...."
}

test "a coat squeezes through the door where luggage can't" {
  rows = ".a.. .b.. .c.. ...."
  expect after_boarding(rows, :puffer, below(1), :straight) == ".a.. .b.. .c.. .NN."
  expect after_boarding(rows, :trunk, below(1), :straight) fails :jammed
}

test "if the step to the side is blocked, the step in is taken back" {
  var car = car_of(sketch.read(".... .... .... ab.."))
  before = car
  expect car.board(Passenger { kind: :commuter, stop: 1 }, below(1), :left) fails :jammed
  expect car == before
}

test "a rider has to fit within an open door" {
  expect after_boarding(empty, :commuter, below(each(-1, 0, 3, 4)), :straight) fails :out_of_reach
  expect after_boarding(empty, :suitcase, below(2), :straight) fails :out_of_reach

  var car = Car.new(4, [top_door])
  expect car.board(Passenger { kind: :commuter, stop: 1 }, below(1), :straight) fails :out_of_reach
}

test "a nudge reaches only someone who stands in the doorway" {
  expect after_nudge(".... .... .b.. .a..", below(1), :straight) == ".... .b.. .a.. ...."
  expect after_nudge("..SS .... .... ....", above(2), :left) == ".SS. .... .... ...."
  expect after_nudge(".... .... .a.. ....", below(1), :straight) fails :nobody_there
  expect after_nudge(".... .... .... a...", below(0), :right) fails :out_of_reach
}

test "nobody is pushed out through the door on the far side" {
  expect after_nudge(".a.. .b.. .c.. .d..", below(1), :straight) fails :jammed
}

test "a coat springs back when its neighbor is nudged away" {
  expect after_nudge(".... .... P... Pa..", below(1), :right) == ".... .... PP.. PPa."
}

test "a nudge that only dents a coat is refused" {
  expect after_nudge(".... .... PP.. PP..", below(1), :left) fails :springs_back
}
