// Shares the terminal between the traces, on the left, and the map. A title runs above both, and a
// line of keys below.
import ./network { StationIndex, station_count }
import ./timeline { Columns }

pub const min_columns = 80
pub const min_rows = 24

// For each station's name, to the left of its trace.
pub const gutter_columns = 8

// The time axis, and a line each for the selected station's P and S.
const rows_below_lanes = 3

// The map's border, and the lines of text that go with it.
const rows_around_map = 8

pub data Layout { rows: Size, trace_columns: Columns, map_rows: Size }

// Returns none if the terminal is too small.
pub fn Layout.of_screen(columns: Size, rows: Size) -> Layout? {
  if columns < min_columns or rows < min_rows { return none }
  body_rows = rows - 2

  // A cell is about twice as tall as it's wide, so a square map has two columns for each row.
  map_rows = min(body_rows - rows_around_map, columns / 5 - 1)
  panel_columns = 2 * map_rows + 2
  Layout { rows: body_rows, trace_columns: columns - gutter_columns - 2 - panel_columns, map_rows }
}

pub fn Layout.panel_columns(self) -> Size { 2 * @map_rows + 2 }

// The selected station gets about twice the height of the others.
pub fn Layout.lane_rows(self, station: StationIndex, selected: StationIndex) -> Size {
  available = @rows - rows_below_lanes
  others = (available + 1) / (station_count + 1)
  if station == selected { available - others * (station_count - 1) } else { others }
}

type Extent = Int where 0 <= it <= 1000

test "every lane has room for its marks and two rows of trace" (columns: Extent, rows: Extent) {
  layout = Layout.of_screen(min_columns + columns, min_rows + rows) else panic("it's large enough")
  heights = List.filled_by(station_count, station => layout.lane_rows(station, 2))
  expect heights.all(height => 3 <= height <= heights[2])
  expect heights[2] >= 7  // For the selected station's S minus P time and radius.
  expect heights.sum() + rows_below_lanes == layout.rows
  expect layout.trace_columns >= 38 and layout.map_rows >= 14
}
