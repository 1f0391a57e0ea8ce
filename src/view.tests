// A Session runs the view with no terminal.

const right = "\x1b[C"
const back_tab = "\x1b[Z"

fn render(edit session: ui.Session, edit app: App) -> Text {
  session.render((edit provider) => with ui.View = edit provider { show(edit app) }).text()
}

fn screen_after(keys: Str) -> Text {
  var app = App.new(), session = ui.Session.new((80, 24))
  session.send_keys(keys)
  render(edit session, edit app)
}

test "a rider boards at the chosen spot, and scores" {
  screen = screen_after("3{right}d")
  expect screen.contains("║               ╰ C ╯║") and screen.contains("Score 10 of 130")
  expect screen.contains("7 pushes left")
}

test "capitals work too, and Tab goes along the queue" {
  expect screen_after("3D") == screen_after("3d")
  expect screen_after("\t\t\t{back_tab}") == screen_after("3")
}

test "the screen says why nobody moved" {
  expect screen_after("aa").contains("so nobody moves")
  expect screen_after("0w").contains("Nobody is standing")
}

test "a rider who is walled in is marked before the train leaves, and then costs points" {
  walled_in = "5a1w1w1w1w"
  expect screen_after(walled_in).contains("!B!")
  expect screen_after(walled_in).contains("1 rider would have no way out at Bank.")
  expect screen_after("{walled_in}\r").contains("0 got off, and 1 missed this stop!")
  expect screen_after("{walled_in}\r").contains("Score 30 of 130")
}

test "undo and restart put the screen back" {
  expect screen_after("a\ruu") == screen_after("")
  expect screen_after("a\rr") == screen_after("")
}

test "a screen of any size can be drawn" (columns: u8, rows: u8) {
  var app = App.new(), session = ui.Session.new((Int(columns), Int(rows)))
  screen = render(edit session, edit app)
  expect screen.contains("Sunday Shuttle") == (columns >= 80 and rows >= 24)
}
