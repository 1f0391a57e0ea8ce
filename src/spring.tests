import ./sketch

fn after_springing(rows: Str) -> Text {
  crowd = sketch.read(rows)
  crowd.redrawn(spring_back(crowd.riders, grid.floor_of(crowd.length)))
}

test "a coat springs back to its full size and no further" {
  expect after_springing("P... .... .... ....") == "PP.. PP.. .... ...."
  expect after_springing(".... .... .... ..KK") == ".... .... ..KK ..KK"
}

test "a coat needs a whole side free, and pushes nobody" {
  expect after_springing("P.. Pa. ... ...") == "P.. Pa. ... ..."
  expect after_springing("aPb ... ... ...") == "aPb .P. ... ..."
}

test "a cell between two coats goes to the one who boarded first" {
  expect after_springing("P.Q abc ... ...") == "PPQ abc ... ..."
}

test "luggage doesn't grow" {
  expect after_springing("SS. ... C.. C..") == "SS. ... C.. C.."
}
