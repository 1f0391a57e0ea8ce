import ./sketch

// Returns the corner of each place on the way to a door in the bottom wall, at columns 1 and 2.
fn corners(rows: Str, letter: u8) -> List<(Int, Int)>? {
  crowd = sketch.read(rows)
  leaving = crowd.riders[crowd.index_of(letter)]
  open_doors = [Door { side: :bottom, left: 1 }]
  route =
    try Walker { rider: leaving, crowd: crowd.riders, length: crowd.length, open_doors }.way_out()
  route.map(place => (Int(place.left), Int(place.top)))
}

test "someone in the doorway just steps off" {
  expect corners(".... .... bcde fagh", 'a') == [(1, 3)]
}

test "a route goes around people by the shortest way" {
  expect corners(".a... bcd.. ..... .e.f.", 'a')
    == [(1, 0), (2, 0), (3, 0), (3, 1), (3, 2), (2, 2), (2, 3)]
}

test "nobody slips through diagonally, or leaves by a closed door" {
  expect corners(".a.. bc.. ..de ....", 'a') is none
}

test "a gap that's wide enough for a commuter or a cello stops a suitcase" {
  expect corners(".... .a.. b.cd ....", 'a') is not none
  expect corners("C... C... b.cd ....", 'C') is not none
  expect corners(".... .SS. b.cd ....", 'S') is none
  expect corners(".... .SS. b..d ....", 'S') is not none
}

test "a coat needs only its smallest size" {
  expect corners("PP.. PP.. b.cd ....", 'P') == [(1, 1), (1, 2), (1, 3)]
  expect corners("KK.. KK.. b.cd ....", 'K') is none
}

test "the whole of a suitcase has to be in the doorway" {
  expect corners(".... .... bcd. SSa.", 'S') is none
}

fn can_leave(rows: Str, letter: u8, side: grid.Side) -> Bool {
  crowd = sketch.read(if side is :top { rows } else { rows.words().list().reversed().join(" ") })
  leaving = crowd.riders[crowd.index_of(letter)]
  open_doors = [Door { side, left: 1 }]
  walker = Walker { rider: leaving, crowd: crowd.riders, length: crowd.length, open_doors }
  walker.way_out() is not none
}

// Each sketch has the door in the top wall, and is turned over for the bottom one.
test "nobody leaves through whoever stands in the doorway, at either wall" {
  side = each(grid.Side.all)
  expect not can_leave(".bc. .a.. .... ....", 'a', side)
  expect not can_leave("abc. .... .... ....", 'a', side)
  expect not can_leave(".bca .... .... ....", 'a', side)
  expect not can_leave("..b. .SS. .... ....", 'S', side)
  expect can_leave(".b.. .a.. .... ....", 'a', side)
  expect can_leave("b..c .SS. .... ....", 'S', side)
}
