import ./sketch

fn after_push(rows: Str, letter: u8, direction: Direction) -> Text? {
  crowd = sketch.read(rows)
  first = crowd.riders[crowd.index_of(letter)]
  push = Push { riders: crowd.riders, floor: grid.floor_of(crowd.length), first, direction }
  crowd.redrawn(try push.outcome())
}

test "a push moves those who touch, and stops at a gap" {
  expect after_push("ab.c d... .... ....", 'a', :right) == ".abc d... .... ...."
  expect after_push("abc. .... .... ....", 'b', :right) == "a.bc .... .... ...."
  expect after_push(".ab .c. ... ...", 'b', :left) == "ab. .c. ... ..."
  expect after_push("a. b. .. c.", 'a', :down) == ".. a. b. c."
  expect after_push(".. a. b. c.", 'c', :up) == "a. b. c. .."
}

test "a chain that ends at a wall doesn't move" {
  expect after_push("abc ... ... ...", 'a', :right) is none
  expect after_push("a. b. c. d.", 'd', :up) is none
}

test "luggage moves as a block, and pushes everyone along its side" {
  expect after_push(".... ab.. SS.. c...", 'c', :up) == "ab.. SS.. c... ...."
  expect after_push("aTTb. .TTc. ..... .....", 'a', :right) == ".aTTb ..TTc ..... ....."
}

test "one blocked branch holds the whole chain" {
  expect after_push("aCb. .Ccd .... ....", 'a', :right) is none
}

test "a coat squeezes only when it can't slide" {
  expect after_push("aPP. .PP. .... ....", 'a', :right) == ".aPP ..PP .... ...."
  expect after_push("aPP .PP ... ...", 'a', :right) == ".aP ..P ... ..."
  expect after_push("aPPQQ .PPQQ ..... .....", 'a', :right) == ".aPPQ ..PPQ ..... ....."
}

test "a coat that squeezes doesn't pass the push on" {
  expect after_push("aPPb. .PPcd ..... .....", 'a', :right) == ".aPb. ..Pcd ..... ....."
}

test "a coat stops at its stated size" {
  expect after_push(".aP ..P ... ...", 'a', :right) is none
  expect after_push("aKK .KK ... ...", 'a', :right) is none
  expect after_push("KK KK a. ..", 'a', :up) == "KK a. .. .."
}
