// A student at the keyboard, for the tests in this folder, which play the exercise key by key.
import extra/term_ui as ui
import extra/tui { Frame }
import ../app { App }
import ../earth { Phase }
import ../network { StationIndex }
import ../perfect
import ../quake { Quake, QuakeNumber }
import ../scene { Scene, Shot }
import ../view { Screen }

pub const up = "\x1b[A"
pub const down = "\x1b[B"
pub const right = "\x1b[C"
pub const left = "\x1b[D"
pub const shift_right = "\x1b[1;2C"
pub const escape = "\x1b"
pub const home = "\x1b[H"
pub const end = "\x1b[F"
pub const closest_zoom = "++++++"

// A Session runs the view with no terminal.
pub data Player { screen: Screen, session: ui.Session }

pub fn Player.new(take app: App = App(1), size: (Int, Int) = (80, 24)) -> Player {
  Player { screen: Screen { app }, session: ui.Session.new(size) }
}

// Marks these at the closest zoom, which leaves the cursor on the last of them.
pub fn Player.with_times(times: [(Int, Int)], number: QuakeNumber = 8) -> Player {
  var player = Player(App(number))
  _ = player.press(closest_zoom)
  _ = player.mark_times(times)
  player
}

// Returns the screen after these keys are typed.
pub fn Player.press(edit self, typed: Str) -> Frame {
  @session.send_keys(typed)
  @session.render((edit provider) => with ui.View = edit provider { view.show(edit @screen) })
}

// The whole screen at 80 by 24 after these keys.
pub fn Player.shot(edit self, typed: Str) -> Shot {
  _ = @press(typed)
  Scene { number: @screen.app.number }.shoot_app(@screen.app, @screen.dialog)
}

// Types some keys, and expects each of these on the screen.
pub fn Player.sees(edit self, typed: Str, wanted: [Str]) {
  screen = @press(typed).text()
  for text in wanted { expect screen.contains(text) }
}

// Puts the cursor at a time in hundredths of a second, and then does what `sees` does.
pub fn Player.sees_at(edit self, time: Int, typed: Str, wanted: [Str]) {
  @screen.app.apply(:move_to(time / 2), 40)
  @sees(typed, wanted)
}

// Puts the cursor on a true arrival, or some samples after it, and presses the key for its phase.
pub fn Player.pick(edit self, station: StationIndex, phase: Phase, late: Int = 0) -> Text {
  quake = Quake(@screen.app.number)
  sample = perfect.pick(quake.source, quake.stations[station], phase).sample + late
  @screen.app.apply(:move_to(sample), 40)
  @press("{station + 1}{phase.name}").text()
}

// Marks P and then S at the first few stations, at times in hundredths of a second.
pub fn Player.mark_times(edit self, times: [(Int, Int)]) -> Text {
  for station, (p, s) in times {
    for (phase, time) in [(Phase.p, p), (Phase.s, s)] {
      @screen.app.apply(:move_to(time / 2), 40)
      _ = @press("{station + 1}{phase.name}")
    }
  }

  @press("").text()
}

pub fn screen_after(typed: Str) -> Text {
  var player = Player()
  player.press(typed).text()
}

pub fn app_after(typed: Str) -> App {
  var player = Player()
  _ = player.press(typed)
  player.screen.app
}
