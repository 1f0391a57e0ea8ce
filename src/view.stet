// Which screen is shown, and what each key does.
import extra/term_ui as ui
import extra/tui { Frame, Key, Mods }
import ./ahead_screen
import ./app { App }
import ./game { Game }
import ./game_screen
import ./help_screen
import ./menu_screen
import ./page
import ./quit_screen

// How long a rider takes to walk one cell.
const step_time = 90ms

// This runs again after every key or timer, so it changes the state only inside a handler.
pub fn show(edit app: App) {
  ui.with_size((columns, rows) => {
    if columns < page.columns or rows < page.rows { ask_for_room() } else { show_page(edit app) }
  })
}

// The game waits as it is, until the player can see it again.
fn ask_for_room() {
  ui.label("The game needs {page.columns}×{page.rows}.", style: page.bold)
  ui.label("Enlarge the window, or press Q.")
  if ui.is_pressed(:char('q')) or ui.is_pressed(:char('Q')) { ui.quit() }
}

fn show_page(edit app: App) {
  ui.intercept_keys(event => {
    :key(key, mods) = event else return false
    meaning = meaning_of(key, mods)
    handle_key(edit app, meaning)
    meaning is not none  // Ctrl-C and Ctrl-Z have to go on to the event loop.
  })

  if not app.game().replay.is_empty() and ui.every("walk", step_time) {
    app.game().advance_replay()
  }

  ui.canvas((edit frame) => draw(edit frame, app))
}

// The plain, lowercase key that does the same job, if there is one.
fn meaning_of(key: Key, mods: Mods) -> Key? {
  match (key, mods) {
    (:char(letter), :plain) => :char(letter.lower_ascii())
    (_, :plain) => key
    (:tab, :shift) => :up
    (:char('h'), :ctrl) => :backspace  // Some terminals send it this way.
    else => none
  }
}

fn handle_key(edit app: App, meaning: Key?) {
  // The player never has to wait for the replay.
  app.game().skip_replay()
  if app.overlay is some(overlay) {
    if overlay is :quit_question and meaning == :char('y') { return ui.quit() }
    app.overlay = none
    return
  }

  key = meaning else return
  match (app.screen, key) {
    (_, :char('q')) => app.overlay = :quit_question
    (_, :char('?' | 'h')) => app.overlay = :help
    (:menu, _) => handle_menu_key(edit app, key)
    (:game, :enter) => app.proceed()
    (:game, :escape) => app.screen = :menu
    (:game, :char('g')) => app.follow_tip()
    (:game, :char('l')) => app.overlay = :stations_ahead
    (:game, _) => handle_game_key(edit app.game(), key)
  }
}

fn handle_menu_key(edit app: App, key: Key) {
  match key {
    :down | :tab => app.cycle_line(1)
    :up => app.cycle_line(-1)
    :enter | :char(' ') => app.play()
    :char(digit) if 0 <= Int(digit) - Int('1') < app.entries.size => {
      app.selected = Int(digit) - Int('1')
      app.play()
    }
    else => {}
  }
}

fn handle_game_key(edit game: Game, key: Key) {
  match key {
    :char('0') => game.choose(none)
    :char(digit) if digit is '1'..='9' => game.choose(Int(digit) - Int('1'))
    :down | :tab => game.cycle_choice(1)
    :up => game.cycle_choice(-1)
    :left => game.cycle_spot(-1)
    :right => game.cycle_spot(1)
    :char('a') => game.push(:left)
    :char('w' | 's' | ' ') => game.push(:straight)
    :char('d') => game.push(:right)
    :char('t') => game.ask_for_tip()
    :char('u') | :backspace => game.undo()
    :char('r') => game.restart()
    :char('b') => game.set_bookmark()
    :char('j') => game.jump()
    else => {}
  }
}

fn draw(edit frame: Frame, app: App) {
  var sheet = Frame.new((page.columns, page.rows))
  match (app.overlay, app.screen) {
    (some(:help), _) => help_screen.draw(edit sheet)
    (some(:stations_ahead), _) => ahead_screen.draw(edit sheet, app.game().trip)
    (some(:quit_question), _) => quit_screen.draw(edit sheet)
    (none, :menu) => menu_screen.draw(edit sheet, app)
    (none, :game) => game_screen.draw(edit sheet, app.game())
  }

  frame.put_frame((frame.columns - page.columns) / 2, (frame.rows - page.rows) / 2, sheet)
}
