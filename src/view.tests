// A Session runs the view with no terminal.

const up = "\x1b[A"
const down = "\x1b[B"
const right = "\x1b[C"
const left = "\x1b[D"
const shift_right = "\x1b[1;2C"
const end = "\x1b[F"

type Player { app: App, session: ui.Session }

fn Player.new(take app: App = App(1), size: (Int, Int) = (80, 24)) -> Player {
  Player { app, session: ui.Session.new(size) }
}

// Returns the screen after these keys are typed.
fn Player.press(edit self, typed: Str) -> Frame {
  @session.send_keys(typed)
  @session.render((edit provider) => with ui.View = edit provider { show(edit @app) })
}

fn screen_after(typed: Str) -> Text {
  var player = Player()
  player.press(typed).text()
}

fn app_after(typed: Str) -> App {
  var player = Player()
  _ = player.press(typed)
  player.app
}

test "the first screen shows every station's whole record" {
  screen = screen_after("")
  expect screen.contains("Sta {each(1..=5)}")
  expect screen.contains("┴20") and screen.contains("┴60") and screen.contains("2.00 s a column")
}

test "single keys switch stations" {
  expect app_after(each(down, "j", "\t", "2")).selected == 1
  expect app_after(each(up, "k", "5")).selected == 4
  expect app_after("5j").selected == 0
}

test "the cursor moves a column at a time, whatever the zoom" {
  expect screen_after(right + right + left).contains("cursor 2.00 s")
  expect screen_after(each(shift_right, "L")).contains("cursor 16.00 s")
  expect screen_after("L++++++l").contains("cursor 16.02 s   0.02 s a column")
  expect screen_after("L++++++l0").contains("cursor 16.02 s   2.00 s a column")
  expect screen_after(end).contains("cursor 79.98 s")
}

test "a small terminal asks for more room, and keeps the student's place" {
  var player = Player()
  before = player.press("L++").text()
  player.session.resize((79, 24))
  expect player.press("l").text().contains("at least 80 by 24")
  player.session.resize((80, 24))
  expect player.press("").text() == before
}
