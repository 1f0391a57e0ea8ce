// Plays the whole program by its keys, with no terminal.
//
// A digit opens a line on the list, and chooses a rider in a game. So a test opens a line by its
// name, and the digits in its keys are riders.
import extra/term_ui as ui
import extra/tui { Key, Mods }
import /src/app { App }
import /src/car { Aim, Spot }
import /src/game { Game }
import /src/plan { Step }
import /src/view

// The keys that open each line from the list.
pub const sunday_shuttle = "1"
pub const first_snow = "2"
pub const airport_link = "3"
pub const concert_night = "4"
pub const rush_hour = "5"

pub fn key_for_line(index: Size) -> Text { "{index + 1}" }

table key_for_aim(aim: Aim) -> Str {
  :left     => "a"
  :straight => "w"
  :right    => "d"
}

pub const up = "\x1b[A"
pub const down = "\x1b[B"
pub const right = "\x1b[C"
pub const left = "\x1b[D"
pub const escape = "\x1b"
pub const back_tab = "\x1b[Z"

// Any key cuts the riders' walk off short, and this one has no other job.
pub const skip_walk = "x"

// Some of the keys, for a test to draw from. The pushes are here twice, so that the car fills, and
// Q is left out, so that none of these can end the program.
pub const sample_keys: List<Text> =
  "0 1 2 5 9 a a w w d d u r t g l b j ? é \r \t {right} {left} {up} {escape}".split(' ')
    .map(key => "{key}")

// Short runs of keys for a test to draw from, which reach bookmarks, tips and the ends of two
// lines.
pub const wandering: List<Text> = [
  "w",
  "a",
  "2d",
  "0a",
  right,
  "\r",
  "\r",
  "u",
  "r",
  "tg",
  "b",
  "b",
  "j",
  "{escape}{sunday_shuttle}",
  "{escape}{first_snow}",
]

// `screen` is the text that the player sees.
pub type Player { pub app: App, pub readonly screen: Text = "", session: ui.Session }

pub fn Player.new(take app: App, window: (Int, Int) = (80, 24)) -> Player {
  var player = Player { app, session: ui.Session.new(window) }
  player.render()
  player
}

// Starts a fresh program, which shows the list of lines, and presses those keys.
pub fn from_list(keys: Str = "") -> Player {
  var player = Player.new(App.new())
  player.press(keys)
  player
}

// Starts a fresh program, opens that line, and presses those keys.
pub fn play(line: Str, keys: Str = "") -> Player { from_list(line + keys) }

pub fn Player.press(edit self, keys: Str) {
  @session.send_keys(keys, uses_alt: false)  // as in main
  @render()
}

pub fn Player.press_key(edit self, key: Key, mods: Mods) {
  @session.send_event(:key(key, mods))
  @render()
}

// Takes a step by hand, with no tip.
pub fn Player.type_step(edit self, step: Step) {
  match step {
    :board(passenger, spot, aim) => {
      who = @game().trip.waiting.find(passenger) else panic("nobody like that is waiting")
      @type_push("{who + 1}", spot, aim)
    }
    :nudge(spot, aim) => @type_push("0", spot, aim)
    :close_doors => @press("\r")
  }
}

fn Player.type_push(edit self, digit: Str, spot: Spot, aim: Aim) {
  @press(digit)
  spots = @game().trip.car.spots(@game().reach())
  here = spots.find(@game().spot) else panic("the attendant isn't at a door")
  there = spots.find(spot) else panic("the step isn't at a door")
  @press(right.repeat((there - here).floor_mod(spots.size)) + key_for_aim(aim))
}

pub fn Player.resize(edit self, window: (Int, Int)) {
  @session.resize(window)
  @render()
}

pub fn Player.wait(edit self, time: Duration) {
  @session.advance(time)
  @render()
}

fn Player.render(edit self) {
  frame = @session.render((edit provider) => with ui.View = edit provider { view.show(edit @app) })
  @screen = frame.text()
}

pub fn Player.game(self) -> read Game { @app.game() }

pub fn Player.has_quit(self) -> Bool { @session.has_quit() }

pub fn Player.sees(self, text: Str) -> Bool { @screen.contains(text) }

pub fn Player.sees_all(self, texts: [Str]) -> Bool { texts.all(text => @sees(text)) }

// The rows that aren't blank, without their margins.
pub fn Player.text_rows(self) -> List<Text> {
  @screen.lines().filter(row => not row.is_blank()).map(row => "{row.trim()}")
}
