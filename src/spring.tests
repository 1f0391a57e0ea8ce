import ./sketch

fn after_springing(rows: Str) -> Text {
  crowd = sketch.read(rows)
  crowd.redrawn(spring_back(crowd.riders, grid.floor_of(crowd.length)))
}

test "a coat springs back to its full size and no further" {
  expect after_springing("P... .... .... ....") == "PP.. PP.. .... ...."
  expect after_springing(".... .... .... ..KK") == ".... .... ..KK ..KK"
}

test "a coat needs a whole side free, and pushes nobody" {
  expect after_springing("P.. Pa. ... ...") == "P.. Pa. ... ..."
  expect after_springing("aPb ... ... ...") == "aPb .P. ... ..."
}

test "a cell between two coats goes to the one who boarded first" {
  expect after_springing("P.Q abc ... ...") == "PPQ abc ... ..."
}

test "luggage doesn't grow" {
  expect after_springing("SS. ... C.. C..") == "SS. ... C.. C.."
}

test "a coat tries left, right, up and down, in that order" {
  expect after_springing("... .P. ... ...") == "PP. PP. ... ..."
  expect after_springing(".a. .P. .b. ...") == ".a. PP. .b. ..."
  expect after_springing("... aPb ... ...") == ".P. aPb ... ..."

  // With the corners taken, growing one way rules out the other.
  expect after_springing("a.b .Pc d.e ...") == "a.b PPc d.e ..."
  expect after_springing("a.b cP. d.e ...") == "a.b cPP d.e ..."
}

test "the coat that boarded first takes all that it can before the next has a turn" {
  crowd = sketch.read("P. .. Q. ab")
  floor = grid.floor_of(crowd.length)
  expect crowd.redrawn(spring_back(crowd.riders, floor)) == "PP PP QQ ab"
  expect crowd.redrawn(spring_back(crowd.riders.reversed(), floor).reversed()) == "PP QQ QQ ab"
}
