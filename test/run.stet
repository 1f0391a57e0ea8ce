// Types into the built program, and checks what it draws.
//
// Keep this to starting, a key or two and quitting. Test whole screens with a ui.Session.
import ./player { Player }

fn main() {
  var player = Player.new()
  player.press("1")
  player.wait_for("Score 0 of 130")
  player.press("w")
  player.wait_for("Score 10 of 130")
  player.press("b\r\r\r")
  player.wait_for("Carried: 1")
  player.press("j")
  player.wait_for("7 pushes left")
  player.quit()
}
