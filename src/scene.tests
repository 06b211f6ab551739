// Exercises part of the way through, and what the whole screen shows of them, for other tests to
// use. The screen is read as a student would read it, so that nothing drawn is taken on trust.
import extra/term_ui as ui
import extra/tui { Frame, Style }
import ./app
import ./app { App }
import ./earth { Phase, Place }
import ./format
import ./layout { Layout }
import ./locate { Grade, Pick }
import ./network { StationIndex }
import ./perfect
import ./quake { Quake, QuakeNumber }
import ./record { Sample }
import ./view { Dialog, Screen }

// How wide the traces are at 80 by 24, for a test that applies an action with no screen.
pub const trace_columns = 40

expect Layout.of_screen(80, 24)?.trace_columns == trace_columns

// What the student did about one arrival. `off` is in samples.
pub type Attempt = exact | skipped | off(i8)

// From the closest zoom to the whole record on the narrowest lanes.
type Width = Int where 1 <= it <= 106

type Zooms = Int where 0 <= it <= 7
type Columns = Int where 80 <= it <= 200
type Rows = Int where 24 <= it <= 60

pub data Scene {
  number: QuakeNumber = 8,
  // P and then S at each station in turn.
  attempts: [Attempt; 10] = [:exact; 10],
  // In the same order. With none, all were marked at the closest zoom.
  widths: [Width; 10]? = none,
  // In the same order. With none, all are good.
  grades: [Grade; 10]? = none,
  // In the same order. With none, all are in use.
  aside: [Bool; 10]? = none,
  selected: StationIndex = 0,
  // The cursor is put near one of the selected station's arrivals, so that marks are in view.
  cursor: (Phase, i8) = (:p, 0),
  zooms: Zooms = 0,
  is_revealed: Bool = false,
  shows_circles: Bool = false,
  columns: Columns = 80,
  rows: Rows = 24,
}

fn moved(sample: Sample, by: i8) -> Sample { (sample + Int(by)).clamp(0, 3999) }

pub fn Scene.picks(self) -> List<Pick> {
  quake = Quake(@number)
  var picks = List<Pick>()
  for at, exact in perfect.picks(quake.source, quake.stations) {
    var pick = exact
    if @widths is some(widths) { pick.width = widths[at] }
    if @grades is some(grades) { pick.grade = grades[at] }
    if @aside is some(aside) { pick.is_aside = aside[at] }
    match @attempts[at] {
      :exact => picks.push(pick)
      :skipped => {}
      :off(by) => picks.push(Pick { ..pick, sample: moved(pick.sample, by) })
    }
  }

  picks
}

pub data Cell { char: Char, style: Style = Style {} }

pub fn Cell.has_dots(self) -> Bool { Int(@char) is 0x2801..=0x28ff }

// One of a cell's braille dots, counted from its top left.
pub data CellDot { across: Int, down: Int }

// In the order of their bits. It's written out, so that a slip in braille.stet can't pass.
const braille_dots = [(0, 0), (0, 1), (0, 2), (1, 0), (1, 1), (1, 2), (0, 3), (1, 3)]

// Those on the same side are listed from the top down.
pub fn Cell.dots(self) -> List<CellDot> {
  var dots = List<CellDot>()
  if not @has_dots() { return dots }
  for bit, (across, down) in braille_dots {
    if (Int(@char) & (1 << bit)) != 0 { dots.push(CellDot { across, down }) }
  }

  dots
}

// A whole screen, with the exercise that it shows and the truth behind that.
pub data Shot { app: App, quake: Quake, layout: Layout, cells: List<List<Cell>> }

pub fn Scene.shoot(self) -> Shot { @shoot_with(@picks()) }

// With these picks in place of the scene's own.
pub fn Scene.shoot_with(self, picks: [Pick]) -> Shot {
  quake = Quake(@number)
  var exercise = app.with_picks(App(@number), picks)
  arrival = perfect.pick(quake.source, quake.stations[@selected], @cursor.0)
  exercise.apply(:select(@selected), trace_columns)
  exercise.apply(:move_to(moved(arrival.sample, @cursor.1)), trace_columns)
  for _ in 0..@zooms { exercise.apply(:zoom(:closer), trace_columns) }
  if @is_revealed { exercise.apply(:toggle_answer, trace_columns) }
  if @shows_circles { exercise.apply(:toggle_circles, trace_columns) }
  @shoot_app(exercise)
}

// An exercise on this scene's quake and terminal.
pub fn Scene.shoot_app(self, take exercise: App, dialog: Dialog? = none) -> Shot {
  var screen = Screen { app: exercise, dialog }, session = ui.Session.new((@columns, @rows))
  frame = session.render((edit provider) => with ui.View = edit provider { view.show(edit screen) })
  Shot.of_frame(frame, screen.app)
}

pub fn Shot.of_frame(frame: Frame, take exercise: App) -> Shot {
  layout = Layout.of_screen(frame.columns, frame.rows) else panic("it's large enough")
  Shot { quake: Quake(exercise.number), app: exercise, layout, cells: cells_of(frame) }
}

pub fn cells_of(frame: Frame) -> List<List<Cell>> {
  frame.runs().map(runs => {
    var row =
      runs.flat_map(run => run.text.char_list().map(char => Cell { char, style: run.style }))
    row.grow_to(frame.columns, Cell { char: ' ' })
    row
  })
}

pub fn text_of(cells: [Cell]) -> Text { cells.map(cell => "{cell.char}").join("") }

// The words after a label.
pub fn words_after(text: Str, label: Str) -> List<Text> {
  (_, some(rest)) = text.cut_text(label) else panic("there's no {label} in {text}")
  rest.words().map(word => copy word)
}

// Reads seconds that are given to the hundredth.
pub fn ms_of(word: Str) -> Int {
  (_, some(decimals)) = word.cut('.') else panic("{word} has no point")
  if decimals.size != 2 { panic("{word} isn't given to the hundredth") }
  10 * (word.replace(".", "").to_int() else panic("{word} isn't a number"))
}

// The row whose text begins like this.
pub fn Shot.row_of(self, start: Str) -> Int {
  @cells.find_where(row => text_of(row).starts_with(start)) else panic("no row begins {start}")
}

// The text to the left of the map.
pub fn Shot.left_text(self, row: Int) -> Text { text_of(@cells[row][..8 + @layout.trace_columns]) }

pub fn Shot.pick(self, station: StationIndex, phase: Phase) -> Pick? {
  @app.picks.first_where(pick => pick.station == @quake.stations[station] and pick.phase == phase)
}

// The words in a station's gutter, below its name and its two residuals.
pub fn Shot.lag_and_radius(self, station: StationIndex) -> Text {
  top = @row_of(" Sta {station + 1} ")
  rows = @cells[top + 3..top + @lane(station).size]
  rows.map(row => text_of(row[..8])).join(" ").words().list().join(" ")
}

// A plain model of a station's S minus P time in seconds, and its radius in kilometers.
pub fn Shot.wanted_circle(self, station: StationIndex) -> (F64, F64)? {
  (p, s) = (try @pick(station, :p), try @pick(station, :s))
  seconds = 0.02 * F64(s.sample - p.sample)
  if p.is_aside or s.is_aside or seconds <= 0.0 { return none }
  path_km = 8.4 * seconds
  (seconds, if path_km <= 10.0 { 0.0 } else { (path_km * path_km - 100.0).sqrt() })
}

// A station's heading and then the rows of its trace, without the gutter.
pub fn Shot.lane(self, station: StationIndex) -> List<List<Cell>> {
  top = @row_of(" Sta {station + 1} ")
  bottom = @row_of(if station == 4 { "seconds" } else { " Sta {station + 2} " })
  @cells[top..bottom].map(row => copy row[8..8 + @layout.trace_columns])
}

// How the columns stand for samples, going by the title and by the cursor's place on the axis.
pub data Ruler { first_sample: Int, scale: Int, cursor_column: Int }

pub fn Shot.ruler(self) -> Ruler {
  words = words_after(text_of(@cells[0]), "cursor")
  (cursor, scale) = (ms_of(words[0]) / 20, ms_of(words[2]) / 20)
  axis = @cells[@row_of("seconds")][8..]
  cursor_column = axis.find_where(cell => cell.char == '▲') else panic("there's no cursor")
  Ruler { first_sample: (cursor / scale - cursor_column) * scale, scale, cursor_column }
}

// Whether the column holds this time, as the screen prints it.
pub fn Ruler.holds(self, column: Int, ms: Int) -> Bool {
  start = @first_sample + column * @scale
  end = min(start + @scale, 4000)
  20 * start <= ms_of(format.seconds(ms)) < 20 * end
}

// How many columns there are from the cursor's to this sample's, to either side.
pub fn Ruler.columns_to(self, sample: Sample) -> Int {
  ((sample - @first_sample).floor_div(@scale) - @cursor_column).abs()
}

// The banner, the map in its border and then the lines below it.
pub fn Shot.panel(self) -> List<List<Cell>> {
  @cells[1..@cells.size - 1].map(row => copy row[row.size - 2 * @layout.map_rows - 2..])
}

// The cells inside the map's border.
pub fn Shot.chart(self) -> List<List<Cell>> {
  rows = @layout.map_rows
  @panel()[1..=rows].map(row => copy row[1..=2 * rows])
}

// The column and row of a place, on a map with this many rows.
pub fn position_of(place: Place, rows: Int) -> (Int, Int) {
  (place.east * rows / 100, rows - 1 - place.north * rows / 200)
}

pub fn Shot.cell_at(self, place: Place) -> Cell {
  (column, row) = position_of(place, @layout.map_rows)
  @chart()[row][column]
}

// Whether a block fills the half of its cell that the place is in.
pub fn Shot.has_block_at(self, place: Place) -> Bool {
  half = if (place.north * @layout.map_rows / 100) % 2 == 1 { '▀' } else { '▄' }
  ['█', half].has(@cell_at(place).char)
}
