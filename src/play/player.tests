// A student at the keyboard, for the tests in this folder, which play the exercise key by key.
import extra/term_ui as ui
import extra/tui { Frame }
import ../app { App }
import ../earth { Phase }
import ../perfect
import ../quake { Quake, QuakeNumber }
import ../record { sample_ms }
import ../scene { Shot, trace_columns }
import ../view { Screen }

pub const up = "\x1b[A"
pub const down = "\x1b[B"
pub const right = "\x1b[C"
pub const left = "\x1b[D"
pub const shift_right = "\x1b[1;2C"
pub const escape = "\x1b"
pub const home = "\x1b[H"
pub const end = "\x1b[F"
pub const closest_zoom = "++++++"

// As on the screen and the keyboard, so it's one more than the station's index.
pub type StationNumber = Int where 1 <= it <= 5

// A station's P time, and then its S time.
pub type Pair = (Duration, Duration)

// Its first four stations stand in a line.
pub const quake_8_arrivals = [
  (30.16s, 45.14s),
  (22.20s, 31.50s),
  (15.78s, 20.50s),
  (16.80s, 22.24s),
  (26.76s, 39.30s),
]

// It's almost right below station 4.
pub const quake_11_arrivals = [
  (33.92s, 54.58s),
  (21.60s, 33.46s),
  (28.42s, 45.14s),
  (6.70s, 7.92s),
  (23.48s, 36.68s),
]

// A Session runs the view with no terminal.
pub data Player { screen: Screen, session: ui.Session }

pub fn Player.new(take app: App = App(1), size: (Int, Int) = (80, 24)) -> Player {
  Player { screen: Screen { app }, session: ui.Session.new(size) }
}

pub fn Player.zoomed_in(number: QuakeNumber) -> Player {
  var player = Player(App(number))
  _ = player.press(closest_zoom)
  player
}

// Marks these at the closest zoom, which leaves the cursor on the last of them.
pub fn Player.with_pairs(number: QuakeNumber, pairs: [Pair]) -> Player {
  var player = Player.zoomed_in(number)
  player.mark_pairs(pairs)
  player
}

// Returns the screen after these keys are typed.
pub fn Player.press(edit self, typed: Str) -> Frame {
  @session.send_keys(typed)
  @session.render((edit provider) => with ui.View = edit provider { view.show(edit @screen) })
}

// The same, to be read cell by cell.
pub fn Player.shot(edit self, typed: Str) -> Shot {
  frame = @press(typed)
  Shot.of_frame(frame, @screen.app)
}

// The screen after these keys, with one space between words.
pub fn Player.words(edit self, typed: Str) -> Text { @press(typed).text().words().list().join(" ") }

// Expects each of these on the screen.
pub fn Player.sees(edit self, wanted: [Str]) { @sees_after("", wanted) }

pub fn Player.sees_after(edit self, typed: Str, wanted: [Str]) {
  screen = @press(typed).text()
  for text in wanted { expect screen.contains(text) }
}

// Goes straight to a time, which the keys would take many presses and zooms to reach.
pub fn Player.move_to(edit self, time: Duration) {
  require time.ms() % sample_ms == 0

  @screen.app.apply(:move_to(time.ms() / sample_ms), trace_columns)
}

// Makes a pick at the present zoom, and leaves its station selected and the cursor on it.
pub fn Player.mark(edit self, station: StationNumber, phase: Phase, time: Duration) {
  @move_to(time)
  _ = @press("{station}{phase.name}")
}

// Marks a pair at each station in turn, from the first.
pub fn Player.mark_pairs(edit self, pairs: [Pair]) {
  for index, (p, s) in pairs {
    @mark(index + 1, :p, p)
    @mark(index + 1, :s, s)
  }
}

// The time of the first sample at or after a true arrival.
pub fn Player.onset(self, station: StationNumber, phase: Phase) -> Duration {
  quake = Quake(@screen.app.number)
  Duration.from_ms(perfect.pick(quake.source, quake.stations[station - 1], phase).time_ms())
}

pub fn Player.onsets(self) -> List<Pair> {
  [1, 2, 3, 4, 5].map(station => (@onset(station, :p), @onset(station, :s)))
}

pub fn screen_after(typed: Str) -> Text {
  var player = Player()
  player.press(typed).text()
}

pub fn app_after(typed: Str) -> App {
  var player = Player()
  _ = player.press(typed)
  player.screen.app
}
