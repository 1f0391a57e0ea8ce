// Runs the built program, PROGRAM, on a terminal of its own, for the scripts beside this file.
import exec
import settings
import tasks
import extra/tui

// `screen` is a terminal emulator, on which the program's output is played.
pub type Player { child: exec.Child, screen: tui.Pane }

pub fn Player.new() -> Player {
  program = settings.program("PROGRAM") else panic("PROGRAM isn't set")
  options = exec.Start {
    input: :terminal,
    output: :terminal,
    rows: 24,
    columns: 80,
    input_permit: exec.any_input(),
  }

  :started(child) = exec.start(program, options) else panic("it didn't start")
  var player = Player { child, screen: tui.Pane.new(80, 24, 0) }
  player.wait_for("Sunday Shuttle")
  player
}

pub fn Player.press(edit self, keys: Str) {
  terminal = Exec.stream(@child, :input) else panic("it has no terminal")
  terminal.add(keys.bytes)
}

fn Player.next_output(edit self) -> List<u8>? {
  terminal = Exec.stream(@child, :input) else panic("it has no terminal")
  tasks.limit_waits(10s, () => terminal.next())
}

pub fn Player.shown(self) -> Text { @screen.frame(0).text() }

pub fn Player.read_more(edit self) {
  output = @next_output() catch _ { none }
  _ = @screen.push(output else panic("it showed no more than {@shown()}"))
}

pub fn Player.wait_for(edit self, text: Str) {
  while not @shown().contains(text) { @read_more() }
}

pub fn Player.quit(edit self) {
  @press("q")
  @wait_for("Quit? Nothing is saved.")
  @press("y")

  // Read to the end, since it can't end while the terminal's buffer is full.
  while @next_output() is not none {}
  if not exec.wait_for_end(@child) is :exited(0) { panic("it didn't end cleanly") }
}
