import ./app { App }
import ./scene { Scene, text_of }

test "every line shows in full at 80 by 24" {
  shot = Scene {}.shoot_app(App(8), :help)
  for line in lines { expect shot.cells.any(row => text_of(row).contains(line)) }
}
