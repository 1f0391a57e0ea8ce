// The example in README.md.
import ./player { play, right, skip_walk, sunday_shuttle }

const readme: [u8] = embed "../../README.md"

test "the keys for a first station lead to the screen that README.md shows" {
  player = play(sunday_shuttle, "1w1w2w1w{right}1w1w\r{skip_walk}")
  indented =
    player.screen.lines().map(row => if row.is_blank() { "" } else { "    {row.trim_end()}" })
  expect readme.contains(indented.join("\n"))
}
