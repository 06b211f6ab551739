// The right of the screen: the map, framed by a verdict on the picks, with the figures below it.
import extra/tui { Color, Frame, Style }
import ./app { App }
import ./doubt { Assessment, Verdict, min_picks, min_stations }
import ./earth { map_km }
import ./format
import ./layout { Layout }
import ./locate { Fit, Source }
import ./map
import ./network { Network }
import ./theme

table headline(verdict: Verdict) -> Str {
  :out_of_order => "UNSURE: S MUST FOLLOW P"
  :too_few      => "UNSURE: TOO FEW PICKS"
  :conflicting  => "UNSURE: PICKS DISAGREE"
  :ambiguous    => "UNSURE: FAR PLACES FIT TOO"
  :at_edge      => "UNSURE: AT THE MAP'S EDGE"
  :p_or_s       => "UNSURE: IS IT P OR S?"
  :located      => "LOCATED"
}

pub fn draw(edit frame: Frame, app: App, layout: Layout) {
  // The banner says LOCATED just when the picks pin the quake down, and otherwise it says UNSURE.
  // Its color and the estimate's marker tell the student the same.
  claim draw_border.calls.size == 1 and map.draw.calls.size == 1
  claim before draw_border(_, _, title, shown_color) {
    if doubt.is_pinned_down(app.fit) {
      title == "LOCATED" and shown_color == theme.trusted
    } else {
      title.starts_with("UNSURE: ") and shown_color == theme.doubtful
    }
  }

  claim before draw_border(_, _, title, _) {
    (title == "UNSURE: S MUST FOLLOW P") == not doubt.every_s_follows_p(app.fit)
  }

  claim before draw_border(_, _, title, _) {
    (title == "UNSURE: IS IT P OR S?")
      == (doubt.is_pinned_down_as_marked(app.fit) and not doubt.is_pinned_down(app.fit))
  }

  claim before map.draw(_, _, shown_as_trusted) {
    shown_as_trusted == doubt.is_pinned_down(app.fit)
  }

  assessment = app.assessment
  is_trusted = assessment.verdict is :located
  color = if is_trusted { theme.trusted } else { theme.doubtful }

  var chart = theme.blank((2 * layout.map_rows, layout.map_rows))
  map.draw(edit chart, app, is_trusted)
  frame.put_frame(1, 1, chart)
  draw_border(edit frame, chart.rows, headline(assessment.verdict), color)

  top = chart.rows + 2
  aside_count = app.picks.count(pick => pick.is_aside)
  for row, line in advice(app.fit, app.stations(), assessment, aside_count) {
    frame.put(0, top + row, line, theme.ink(color))
  }

  if app.fit.estimate() is some(estimate) {
    draw_source(edit frame, top + 2, map.estimate_glyph(is_trusted), theme.estimate, estimate)
  }

  if app.answer() is some(answer) {
    draw_source(edit frame, top + 4, theme.truth_glyph, theme.truth, answer)
    if app.fit.estimate() is some(estimate) {
      miss_km = estimate.epicenter.distance_km(answer.epicenter)
      frame.append(", {miss_km.to_fixed(0)} km away", theme.ink(theme.truth))
    }
  }
}

fn draw_border(edit frame: Frame, map_rows: Size, title: Str, color: Color) {
  style = theme.ink(color)
  indent = " ".repeat((frame.columns - title.size) / 2)
  frame.put(0, 0, (indent + title).pad_end(frame.columns), theme.badge(color))
  for row in 1..=map_rows {
    frame.put(0, row, "│", style)
    frame.put(frame.columns - 1, row, "│", style)
  }

  bottom = map_rows + 1
  frame.put(0, bottom, "└" + "─".repeat(frame.columns - 2) + "┘", style)
  frame.put(1, bottom, " █ fits ", theme.ink(theme.plausible))
  scale = " N↑ {map_km} km wide "
  frame.put(frame.columns - 1 - scale.char_count(), bottom, scale, theme.muted)
}

// Two lines, which fit the narrowest panel. With no pick in use there's no estimate below them,
// which leaves room for a third.
fn advice(fit: Fit, stations: Network, assessment: Assessment, aside_count: Int) -> List<Text> {
  reach_km = assessment.reach_km
  match assessment.verdict {
    :out_of_order => {
      station = stations.find_where(place => doubt.is_out_of_order(fit, place))
        else panic("every pick is at a station")
      ["At station {station + 1}, S isn't after P.", "Zoom in and check them both."]
    }
    :too_few if fit.picks.is_empty() => [
      "Slide to where a trace first",
      "jumps, zoom in, and press p.",
      if aside_count > 0 { "{aside_count.with_noun("pick is", "picks are")} aside." } else { "" },
    ]
    :too_few => [
      "Needs {min_picks} picks from {min_stations} stations.",
      "You have {fit.picks.size} from {doubt.picked_station_count(fit)}"
        + if aside_count > 0 { " (+{aside_count} aside)." } else { "." },
    ]
    :conflicting => [
      "They scatter by {format.seconds(doubt.scatter(fit).isqrt())} s.",
      "Zoom in and check each one.",
    ]
    :ambiguous if fit.picks.any(pick => doubt.is_coarse(pick)) => [
      "Places up to {reach_km} km away fit.",
      "Zoom in, mark {theme.coarse_glyph} picks again.",
    ]
    :ambiguous => ["Places up to {reach_km} km from ? fit", "about as well as it does."]
    :at_edge => ["A better fit may lie beyond", "the edge of the map."]
    :p_or_s => {
      station = stations.find_where(
        place => assessment.either_wave_picks.any(pick => pick.station == place)
      ) else panic("every pick is at a station")
      ["At station {station + 1}, mark both waves.", "Its one pick could be either."]
    }
    :located => ["Every place on the map that", "fits is within {reach_km} km of the +."]
  }
}

fn draw_source(edit frame: Frame, row: Int, glyph: Str, color: Color, source: Source) {
  frame.put(0, row, glyph, theme.badge(color))
  frame.put(2, row, "{source.epicenter.east} km E, {source.epicenter.north} km N", theme.plain)
  frame.put(2, row + 1, "origin {format.seconds(source.origin_ms)} s", theme.plain)
}
