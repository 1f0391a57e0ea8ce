// Draws the question that comes before quitting.
import extra/tui { Frame }
import ./page

pub fn draw(edit frame: Frame) {
  page.put_centered(edit frame, page.rows / 2 - 1, "Quit? Nothing is saved.", page.bold)
  page.put_keys(edit frame, [("Y", "quit"), ("Any other key", "back")])
}
