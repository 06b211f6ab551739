// Draws the map, shaded by how well each place fits the picks. A cell holds two square pixels, one
// above the other.
import extra/tui { Color, Frame, Style }
import ./app { App }
import ./braille { dot_bits, dots_per_column, dots_per_row }
import ./doubt
import ./earth { Km, Place, map_km }
import ./locate { Fit }
import ./network { station_count }
import ./theme

// From the best to the worst. The places that fit are solid blocks and the near misses are dotted,
// so both show without color.
table Shade      | color: Color    | texture: Str {
  plausible      | theme.plausible | " "
  near_miss      | :numbered(72)   | "·"
  miss           | :numbered(30)   | " "
  wide_miss      | :numbered(24)   | " "
  very_wide_miss | :numbered(17)   | " "
  ruled_out      | :numbered(234)  | " "
}

// How many pixels there are to a side.
type Side = Size where it >= 1

pub fn draw(edit frame: Frame, app: App, is_trusted: Bool) {
  // The estimate's marker goes on the estimate's cell and no other, and is a + only if it's
  // trusted.
  claim before Frame.put(target, at_column, at_row, text, _) {
    if text == "+" or text == "?" {
      (text == "+") == is_trusted
        and app.fit.estimate() is some(best)
        and is_in_cell(best.epicenter, at_column, at_row, target.columns)
    }
  }

  // The star goes on the true epicenter's cell, and only after the reveal.
  claim before Frame.put(target, at_column, at_row, text, _) {
    if text == "★" {
      app.answer() is some(truth) and is_in_cell(truth.epicenter, at_column, at_row, target.columns)
    }
  }

  side: Side = frame.columns
  shades = List.filled_by(side, y => List.filled_by(side, x => shade_of(app.fit, x, y, side)))
  for row in 0..frame.rows {
    for column in 0..side {
      (upper, lower) = halves(shades, column, row)
      draw_cell(edit frame, column, row, upper, lower)
    }
  }

  if app.shows_circles { draw_circles(edit frame, app, shades) }

  for index, station in app.stations() {
    glyph = if app.is_in_use(index) { "▲" } else { "△" }
    (column, row) = cell_of(station, side)
    frame.put(column, row, glyph, style_over(shades, column, row, :station))
    number_style = style_over(shades, column + 1, row, :station)
    frame.put(column + 1, row, "{index + 1}", Style {
      ..number_style,
      underline: index == app.selected,
    })
  }

  if app.fit.estimate() is some(estimate) {
    (column, row) = cell_of(estimate.epicenter, side)
    frame.put(column, row, estimate_glyph(is_trusted), theme.badge(theme.estimate))
  }

  // If the two share a cell, the star takes the estimate's color to show that.
  if app.answer() is some(answer) {
    cell = cell_of(answer.epicenter, side)
    is_shared = app.fit.estimate() is some(estimate) and cell_of(estimate.epicenter, side) == cell
    color = if is_shared { theme.estimate } else { theme.truth }
    frame.put(cell.0, cell.1, theme.truth_glyph, theme.badge(color))
  }
}

pub fn estimate_glyph(is_trusted: Bool) -> Str {
  if is_trusted { "+" } else { "?" }
}

// East is right and north is up, on a map that's 200 km square. A cell is two pixels tall.
spec fn is_in_cell(place: Place, column: Int, row: Int, side: Int) -> Bool {
  column * 200 <= place.east * side < (column + 1) * 200
    and (side - 2 * row - 2) * 200 <= place.north * side < (side - 2 * row) * 200
}

spec fn is_in_pixel(km: Int, pixel: Int, side: Int) -> Bool {
  pixel * 200 <= km * side < (pixel + 1) * 200
}

fn pixel_of(km: Km, side: Side) -> Int { km * side / map_km }

// The first grid line that a pixel touches, and the one after its last.
fn kms_in(pixel: Int, side: Side) -> (Int, Int) {
  claim every km: Km {
    if is_in_pixel(km, pixel, side) { result.0 <= km < result.1 }
  }

  claim if pixel >= 0 {
    every km in result.0..result.1 { touches(km, pixel, side) }
  }

  (pixel * map_km / side, ((pixel + 1) * map_km).ceil_div(side))
}

fn cell_of(place: Place, side: Side) -> (Int, Int) {
  claim is_in_cell(place, result.0, result.1, side)

  (pixel_of(place.east, side), (side - 1 - pixel_of(place.north, side)) / 2)
}

fn halves(shades: [List<Shade>], column: Int, row: Int) -> (Shade, Shade) {
  upper = shades.size - 1 - 2 * row
  (shades[upper][column], shades[upper - 1][column])
}

// A pixel takes the shade of the best place in it, so a thin band of good fit can't fall between
// pixels.
fn shade_of(fit: Fit, x: Int, y: Int, side: Side) -> Shade {
  claim every place: Place {
    if not fit.picks.is_empty()
        and is_in_pixel(place.east, x, side)
        and is_in_pixel(place.north, y, side)
        and doubt.is_plausible(fit, place) {
      result is :plausible
    }
  }

  // A map that was lit everywhere would hide the fit as well as a dark one.
  claim if result is :plausible {
    any place: Place {
      touches(place.east, x, side) and touches(place.north, y, side) and doubt.fits(fit, place)
    }
  }

  if fit.picks.is_empty() { return :ruled_out }
  match best_in(fit, kms_in(x, side), kms_in(y, side)) {
    :plausible => :plausible
    :misfit(least) => shade_of_miss(least - fit.least_misfit(), doubt.tolerance(fit))
  }
}

// For a place that doesn't fit, whose sum of squares is this far over the best.
fn shade_of_miss(excess: Int, tolerance: Int) -> Shade {
  if excess <= 4 * tolerance { return :near_miss }
  if excess <= 16 * tolerance { return :miss }
  if excess <= 64 * tolerance { return :wide_miss }
  if excess <= 256 * tolerance { return :very_wide_miss }
  :ruled_out
}

// Whether a pixel overlaps the kilometer that begins at `km`.
spec fn touches(km: Int, pixel: Int, side: Int) -> Bool {
  km * side < (pixel + 1) * 200 and pixel * 200 < (km + 1) * side
}

// Either one of a pixel's places fits, or this is their least misfit. The least misfit alone
// wouldn't do, since a place with a greater one can fit by the picks' widths.
type Best = plausible | misfit(Int)

fn best_in(fit: Fit, easts: (Int, Int), norths: (Int, Int)) -> Best {
  require easts.0 < easts.1 and norths.0 < norths.1
  claim (result is :plausible)
    == any place: Place { is_among(place, easts, norths) and doubt.fits(fit, place) }
  claim if result is :misfit(lowest) {
    every place: Place {
      if is_among(place, easts, norths) { lowest <= fit.misfit(place) }
    }
  }

  claim if result is :misfit(lowest) { is_a_misfit_in(fit, easts, norths, lowest) }

  var least = Int.max_value()
  for north in norths.0..norths.1 {
    invariant every seen: Place {
      if is_among(seen, easts, (norths.0, north)) {
        not doubt.fits(fit, seen) and least <= fit.misfit(seen)
      }
    }

    for east in easts.0..easts.1 {
      invariant (east == easts.0 and least == Int.max_value())
        or is_a_misfit_in(fit, easts, norths, least)
      invariant every seen: Place {
        if is_among(seen, (easts.0, east), (north, north + 1)) {
          not doubt.fits(fit, seen) and least <= fit.misfit(seen)
        }
      }

      place = Place { east, north }
      if doubt.is_plausible(fit, place) { return :plausible }
      least = min(least, fit.misfit(place))
    }
  }

  :misfit(least)
}

spec fn is_among(place: Place, easts: (Int, Int), norths: (Int, Int)) -> Bool {
  easts.0 <= place.east < easts.1 and norths.0 <= place.north < norths.1
}

spec fn is_a_misfit_in(fit: Fit, easts: (Int, Int), norths: (Int, Int), misfit: Int) -> Bool {
  any place: Place {
    is_among(place, easts, norths) and fit.misfit(place) == misfit
  }
}

fn better_of(one: Shade, other: Shade) -> Shade {
  if Int(one) <= Int(other) { one } else { other }
}

fn draw_cell(edit frame: Frame, column: Int, row: Int, upper: Shade, lower: Shade) {
  better = better_of(upper, lower)
  (glyph, style) = match (upper, lower) {
    (:plausible, :plausible) => ("█", Style { color: upper.color, background: upper.color })
    (:plausible, _) => ("▀", Style { color: upper.color, background: lower.color })
    (_, :plausible) => ("▄", Style { color: lower.color, background: upper.color })
    else => (better.texture, Style { color: Shade.plausible.color, background: better.color })
  }

  frame.put(column, row, glyph, style)
}

// What the circles put in one cell. It has the dots of them all, so that none breaks another.
data Arcs { bits: u8 = 0, has_selected: Bool = false }

fn draw_circles(edit frame: Frame, app: App, shades: [List<Shade>]) {
  dots_per_side = frame.columns * dots_per_column
  var cells = Map<(Int, Int), Arcs>()
  for station in 0..station_count {
    circle = app.circle(station) else continue
    for dot in circle.dots(dots_per_side) {
      down = dots_per_side - 1 - dot.y
      edit arcs = cells.get_or_insert((dot.x / dots_per_column, down / dots_per_row), Arcs {})
      arcs.bits |= dot_bits[dot.x % dots_per_column][down % dots_per_row]
      if station == app.selected { arcs.has_selected = true }
    }
  }

  for (column, row), arcs in cells {
    glyph = braille.glyph(arcs.bits) else panic("a cell is listed only if it has a dot")
    pen: Pen = if arcs.has_selected { :selected_circle } else { :other_circle }
    frame.put(column, row, "{glyph}", style_over(shades, column, row, pen))
  }
}

const white = theme.bright.color

// How each thing is drawn over the shading: its color on the dark shades and on the near misses'
// light one, and in a cell that fits, the colors of the block and of the shape that's cut out of
// it.
table Pen         | on_dark: Color    | on_light: Color   | block: Color    | cutout: Color {
  station         | white             | white             | theme.plausible | theme.paper
  selected_circle | white             | white             | white           | theme.paper
  other_circle    | theme.plain.color | theme.faint.color | theme.plausible | theme.faint.color
}

// Nothing may hide a place that fits. So a cell that holds one stays solid, and what's drawn there
// is cut out of it.
fn style_over(shades: [List<Shade>], column: Int, row: Int, pen: Pen) -> Style {
  (upper, lower) = halves(shades, column, row)
  shade = better_of(upper, lower)
  bold = pen is not :other_circle
  if shade is :plausible {
    return Style { color: pen.block, background: pen.cutout, bold, reverse: true }
  }

  color = if shade is :near_miss { pen.on_light } else { pen.on_dark }
  Style { color, background: shade.color, bold, dim: not bold }
}
