// What the screen shows, and what each key does.
import extra/term_ui as ui
import ./app { App }
import ./picture { Origin }

// This runs again after every key or timer, so it changes the state only inside a handler.
pub fn show(edit app: App) {
  ui.label("ROOM FOR ONE MORE RIDER")
  ui.canvas((edit frame) => {
    picture.draw_car(edit frame, Origin { column: 2, row: 2 }, app.floor, app.doors, app.doors)
  })

  if ui.is_pressed(:char('q'), help: "quit") { ui.quit() }
  ui.key_help()
}
