fn lines_of(frame: Frame) -> List<Text> { frame.text().lines().map(line => "{line.trim_end()}") }

test "a car shows which of its doors are open" {
  doors = [Door { side: :top, left: 1 }, Door { side: :bottom, left: 2 }]
  var frame = Frame.new((27, 10))
  draw_car(edit frame, Origin { column: 1, row: 1 }, grid.floor_of(5), doors, doors[1..])
  lines = lines_of(frame)
  expect lines[0] == "╔════╡────┤├────╞═════════╗"
  expect lines[1] == "║  ·    ·    ·    ·    ·  ║"
  expect lines[9] == "╚═════════╡          ╞════╝"
}
