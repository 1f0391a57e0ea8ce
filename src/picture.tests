import ./lines as subway
import ./sketch

fn lines_of(frame: Frame) -> List<Text> { frame.text().lines().map(line => "{line.trim_end()}") }

test "a car shows which of its doors are open" {
  doors = [Door { side: :top, left: 1 }, Door { side: :bottom, left: 2 }]
  var frame = Frame.new((27, 10))
  draw_car(edit frame, Origin { column: 1, row: 1 }, grid.floor_of(5), doors, doors[1..])
  lines = lines_of(frame)
  expect lines[0] == "╔════╡────┤├────╞═════════╗"
  expect lines[1] == "║  ·    ·    ·    ·    ·  ║"
  expect lines[9] == "╚═════════╡          ╞════╝"
}

fn drawn(rows: Str, mood: Mood) -> List<Text> {
  var frame = Frame.new((25, 4))
  for standing in sketch.read(rows).riders {
    draw_rider(edit frame, Origin { column: 0, row: 0 }, standing, mood)
  }

  lines_of(frame)
}

test "each rider fills their cells, and shows their stop" {
  expect drawn("aPPTT bPPTT", :calm) == [
    "╭^_^╮(~~^_^~~~)┏━━^_^━━━┓",
    "╰ B ╯(~~~~~~~~)┃########┃",
    "╭^_^╮(~~~~~~~~)┃########┃",
    "╰ B ╯(~~ B ~~~)┗━━ B ━━━┛",
  ]
}

test "a face shows who is squeezed, jostled or stuck, even without color" {
  expect drawn("aP", :jostled)[0] == "╭O_o╮(>_<)"
  expect drawn("aP", :stuck)[..2] == ["╭T_T╮(T_T)", "╰!B!╯(!B!)"]
}

test "each stop has a color of its own, which isn't that of its letter" {
  stops = subway.all[each(0..subway.all.size)].stations.size
  stop = each(0..stops)
  other = each(0..stops)
  expect (stop_style(stop).background == stop_style(other).background) == (stop == other)
  expect stop_style(stop).background != stop_style(stop).color
}
