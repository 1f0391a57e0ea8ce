// Carries that many commuters along the first line.
fn App.run_with(edit self, riders: Size, does_ask: Bool) {
  @play()
  for _ in 0..riders { @game().push(:straight) }
  if does_ask { @game().ask_for_tip() }
  while not @game().trip.is_over() { @proceed() }
}

test "marked and unmarked runs each keep their own best score" {
  var app = App.new()
  app.run_with(2, true)
  expect app.entries[0].best is none and app.entries[0].best_with_tips == 20
  app.run_with(1, false)
  app.run_with(0, true)
  expect app.entries[0].best == 10 and app.entries[0].best_with_tips == 20
}

test "a tip after undoing the end of a run neither takes its score away nor improves it" {
  var app = App.new()
  app.run_with(1, false)
  app.game().undo()
  app.run_with(1, true)
  expect app.entries[0].best == 10 and app.entries[0].best_with_tips == 20
}
