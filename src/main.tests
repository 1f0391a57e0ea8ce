// These tests run the real main on a fake terminal. Time is simulated, so waiting takes no time.
import sockets { FakeSignals }
import system { FakeEnv, FakeLog, FakeStdin, FakeStdout }
import unix { FakeTerminal }
import extra/tui

with Env = FakeEnv.new(),
  Log = FakeLog.new(),
  Signals = FakeSignals.new(),
  Stdin = FakeStdin { input: [], stays_open: true },
  Stdout, Console = FakeStdout.new(),
  Terminal = FakeTerminal.new()

test "Q and then Y quits, and the terminal is put back" {
  // If a key were lost, the program would rightly keep running.
  run_as_written()
  Stdin.after(2s, "qy")
  expect main() == 0 and Terminal.mode is :normal
  expect Stdout.out.contains("Shuttle")
}

test "Ctrl-C isn't a success" {
  run_as_written()
  Stdin.after(1s, each("", "?", "q", "15a\r") + "\x03")
  expect main() == 130
}

test "the terminal is put back after SIGTERM" {
  run_as_written()  // If the signal were lost, the program would rightly keep running.
  Signals.after(1s, :term)
  _ = main()
  expect Terminal.mode is :normal and Signals.exit_signal == :term
}

test "it says so if there's no terminal" {
  Terminal.attached = false
  expect main() == 1 and Log.lines.any(line => line.contains("can't use the terminal"))
}

// Runs the program, types the keys `gap` apart, and returns what it showed after the last.
fn screen_after(keys: [Str], gap: Duration) -> Text {
  start = Stdout.out.size
  for index, key in keys { Stdin.after(1s + gap * index, key) }
  Stdin.after(2s + gap * keys.size, "\x03")  // Q would cover the screen with its question.
  expect main() == 130

  (until_screen_closes, _) = Stdout.out[start..].cut_bytes("\x1b[?1049l")
  var screen = tui.Pane.new(80, 24, 0)
  _ = screen.push(until_screen_closes)
  screen.frame(0).text()
}

test "Esc goes back to the lines even if a number comes right behind it" {
  run_as_written()  // A key that's lost or late would make it another test.
  expect screen_after(["1", "\x1b", "2"], 10ms).contains("Waiting at Aspen")
}

const some_keys: [Str; 7] = ["\x1b", "\x1b[B", "\x1b[Z", "\r", "\x7f", "2", "D"]

test "two keys do the same however fast they come" {
  run_as_written()  // A key that's lost or late would make it another test.
  keys = ["1w", each(some_keys), each(some_keys)]
  expect screen_after(keys, 1ms) == screen_after(keys, 1s)
}
