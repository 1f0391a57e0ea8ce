// Draws the rules and the keys.
import extra/tui { Frame }
import ./page
import ./trip

const rules = """
  You score for everyone you get aboard. A rider's letter and color show their
  stop, and if they're stuck there you lose {trip.miss_factor} times their points.

  A push goes through everyone who touches, and moves them all or moves nobody.
  A coat that can't slide squeezes, down to its stated size, and springs back
  when there's room. Luggage moves as a block.

  To get off, a rider needs a path to an open door that's as wide as their
  smallest size. Those who get off first clear the way, and the rest won't
  budge. The arrow by each station shows which side opens there.
  """

const keys: List<(Text, Text)> = [
  ("1-9  ↑ ↓", "Choose who boards next"),
  ("0", "Empty hands, to nudge someone who is in the doorway"),
  ("← →", "Move along the open doors"),
  ("W  S  Space", "Push straight in"),
  ("A  D", "Push in, and then a step to the left or the right"),
  ("Enter", "Close the doors, and go to the next station"),
  ("T  G", "Ask for a tip, and carry it out (no stars for that run)"),
  ("L", "Look down the line, at who waits further on"),
  ("U  R", "Undo, or restart the line"),
  ("B  J", "Bookmark this position, or jump to the bookmark"),
  ("Esc  Q", "Back to the list of lines, or quit"),
]

pub fn draw(edit frame: Frame) {
  page.put_centered(edit frame, 0, "How to play", page.bold)
  for row, text in rules.lines() { frame.put(1, 1 + row, text, page.plain) }
  for row, (key, action) in keys {
    frame.put(7, 12 + row, key, page.bold)
    frame.put(21, 12 + row, action, page.plain)
  }

  page.put_keys(edit frame, [("Any key", "back")])
}
