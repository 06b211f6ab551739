import ./earth { Phase, Place }
import ./locate { Pick }
import ./network { StationIndex }
import ./perfect
import ./quake { Quake, QuakeNumber }
import ./scene { Scene, Shot, ms_of, text_of, words_after }

// The lines below the map.
fn captions(shot: Shot) -> List<Text> {
  shot.panel()[shot.layout.map_rows + 2..].map(row => copy text_of(row).trim())
}

// In both of these quakes, the first four stations stand in a line.
fn shot_with(verdict: Verdict) -> Shot {
  number: QuakeNumber = if verdict is :p_or_s { 6691 } else { 8 }
  quake = Quake(number)
  var picks = perfect.picks(quake.source, quake.stations)
  match verdict {
    :out_of_order => picks[5].sample = picks[4].sample
    :too_few => picks.truncate(3)
    :conflicting => picks[0].sample += 250
    :ambiguous => picks.truncate(8)
    :at_edge => {
      source = Source { ..quake.source, epicenter: Place { east: 100, north: 199 } }
      picks = perfect.picks(source, quake.stations)
    }
    :p_or_s => picks = picks[..8] + [picks[9]]
    :located => {}
  }

  Scene { number }.shoot_with(picks)
}

test "each verdict has its own banner, and only LOCATED is green and marked with a plus" {
  (verdict, title, first_advice) = each(
    (Verdict.out_of_order, "UNSURE: S MUST FOLLOW P", "At station 3, "),
    (Verdict.too_few, "UNSURE: TOO FEW PICKS", "Needs 4 picks from 3 stations."),
    (Verdict.conflicting, "UNSURE: PICKS DISAGREE", "They scatter by "),
    (Verdict.ambiguous, "UNSURE: FAR PLACES FIT TOO", "Places up to "),
    (Verdict.at_edge, "UNSURE: AT THE MAP'S EDGE", "A better fit may lie beyond"),
    (Verdict.p_or_s, "UNSURE: IS IT P OR S?", "At station 5, "),
    (Verdict.located, "LOCATED", "Every place on the map that"),
  )
  (glyph, color) = if verdict is :located { ('+', 114) } else { ('?', 208) }

  shot = shot_with(verdict)
  panel = shot.panel()
  expect text_of(panel[0]).trim() == title
  expect panel[0].all(cell => cell.style.reverse and cell.style.color == :numbered(u8(color)))
  expect captions(shot)[0].starts_with(first_advice)
  expect captions(shot)[2].starts_with("{glyph} ")

  on_map = panel[1..=shot.layout.map_rows].flat_map(row => row.map(cell => cell.char))
  expect on_map.filter(char => char is '+' | '?') == [glyph]
}

fn km_between(a: Place, b: Place) -> F64 { F64(a.east - b.east).hypot(F64(a.north - b.north)) }

// The distance to the farthest place that fits, in whole kilometers that take it in.
fn reach_of(fit: Fit) -> Text {
  var farthest = 0
  for north in 0..200 {
    for east in 0..200 {
      if not doubt.is_plausible(fit, Place { east, north }) { continue }
      (across, up) = (east - fit.best.epicenter.east, north - fit.best.epicenter.north)
      farthest = max(farthest, across * across + up * up)
    }
  }

  F64(farthest).sqrt().ceil().to_fixed(0)
}

fn expect_true_advice(shot: Shot) {
  fit = shot.app.fit
  said = captions(shot)[..if fit.picks.size < 2 { 4 } else { 2 }].join(" ").trim()
  aside_count = shot.app.picks.size - fit.picks.size
  match text_of(shot.panel()[0]).trim() {
    "LOCATED" => {
      expect first_of_either_wave(shot) is none
      expect said == "Every place on the map that fits is within {reach_of(fit)} km of the +."
    }
    "UNSURE: IS IT P OR S?" => {
      station = first_of_either_wave(shot) else panic("no lone pick could be the other wave")
      expect said == "At station {station + 1}, mark both waves. Its one pick could be either."
    }
    "UNSURE: FAR PLACES FIT TOO" if fit.picks.any(pick => 20 * pick.width > 600) => {
      expect said == "Places up to {reach_of(fit)} km away fit. Zoom in, mark ~ picks again."
    }
    "UNSURE: FAR PLACES FIT TOO" => {
      expect said == "Places up to {reach_of(fit)} km from ? fit about as well as it does."
    }
    "UNSURE: PICKS DISAGREE" => {
      squares = fit.picks.sum(
        pick => (F64(fit.best.residual_ms(pick)) / [1.0, 2.0, 4.0][Int(pick.grade)]).powi(2)
      )
      scatter_ms = (squares / F64(fit.picks.size - 3)).sqrt()
      expect (F64(ms_of(words_after(said, "scatter by")[0])) - scatter_ms).abs() <= 5.0
    }
    "UNSURE: TOO FEW PICKS" if not fit.picks.is_empty() => {
      stations = shot.quake.stations.count(place => fit.picks.any(pick => pick.station == place))
      aside = if aside_count > 0 { " (+{aside_count} aside)" } else { "" }
      expect said.ends_with("You have {fit.picks.size} from {stations}{aside}.")
    }
    "UNSURE: TOO FEW PICKS" if aside_count > 0 => {
      picks = if aside_count == 1 { "1 pick is" } else { "{aside_count} picks are" }
      expect said == "Slide to where a trace first jumps, zoom in, and press p. {picks} aside."
    }
    "UNSURE: S MUST FOLLOW P" => {
      station = first_out_of_order(shot) else panic("every S follows its P")
      expect said == "At station {station + 1}, S isn't after P. Zoom in and check them both."
    }
    else => expect not said.bytes.any(byte => byte.is_digit())
  }
}

test "the figures in each kind of advice are true" {
  expect_true_advice(shot_with(each(Verdict.all)))
}

test "the advice is to mark picks again only if one is wider than 0.6 s" {
  var picks = shot_with(:ambiguous).app.fit.picks
  picks[5].width = each(30, 31)
  shot = Scene {}.shoot_with(picks)
  expect captions(shot)[1].starts_with("Zoom in") == (picks[5].width == 31)
  expect_true_advice(shot)
}

test "the figures in the advice are true of any picks" (scene: Scene) {
  expect_true_advice(scene.shoot())
}

// A generated scene is seldom LOCATED. These widths take quake 8's distance up to two digits.
test "the advice under LOCATED is about places on the map, and shows in full at any distance" {
  var distances = Set<Text>()
  for width in 1..=100 by 3 {
    shot = Scene { widths: [width; 10] }.shoot()
    if text_of(shot.panel()[0]).trim() != "LOCATED" { continue }
    expect_true_advice(shot)
    distances.add(reach_of(shot.app.fit))
  }

  expect distances.has("4") and distances.has("10")
}

test "the advice for too few picks says how many are aside, and the captions keep their room" {
  (count, in_use) = (each(1, 4, 10), each(0..=3))
  var picks = Scene {}.picks().first_items(count).map(pick => pick)
  for at, edit pick in picks { pick.is_aside = at >= in_use }
  shot = Scene { is_revealed: true }.shoot_with(picks)
  expect captions(shot).join(" ").contains("aside") == (count > in_use)
  expect_true_advice(shot)
  expect_captions(shot)
}

// The lowest-numbered station with one pick in use that, as the other wave, gives a place over
// 10 km away a sum that's low enough to fit.
fn first_of_either_wave(shot: Shot) -> Int? {
  fit = shot.app.fit
  limit = fit.least_misfit() + doubt.tolerance(fit)
  places = List.filled_by(200 * 200, at => Place { east: at % 200, north: at / 200 })
  shot.quake.stations.find_where(station => {
    [lone] = fit.picks.filter(pick => pick.station == station) else return false
    others = fit.picks.filter(pick => pick.station != station)
    refit = Fit(others + [Pick { ..lone, phase: Phase.all[1 - Int(lone.phase)] }])
    places.any(
      place => km_between(place, fit.best.epicenter) > 10.0 and refit.misfit(place) <= limit
    )
  })
}

// A generated scene's picks are seldom good enough to get as far as this question.
test "lone picks are questioned just when one could be the other wave" (
  scene: Scene,
  aside: [Phase; 4],
) {
  // The first station has both its picks in use, and each of the others has just one.
  var picks = Scene { number: scene.number, grades: scene.grades }.picks()
  for at, phase in aside { picks[2 * (at + 1) + Int(phase)].is_aside = true }
  expect_true_advice(scene.shoot_with(picks.reversed()))
}

// The lowest-numbered station whose S isn't after its P, with both in use.
fn first_out_of_order(shot: Shot) -> Int? {
  [0, 1, 2, 3, 4].find_where(
    station => shot.pick(station, :p) is some(p)
      and shot.pick(station, :s) is some(s)
      and not (p.is_aside or s.is_aside)
      and s.sample <= p.sample
  )
}

test "an S that isn't after its P comes before every other doubt, and its station is named" (
  scene: Scene,
  gaps: Map<StationIndex, i8>,
) {
  // Each of these stations has its S put just before or after its P.
  stations = Quake(scene.number).stations
  var picks = scene.picks()
  for station, gap in gaps {
    p = picks.first_where(pick => pick.is_for(stations[station], :p)) else continue
    picks.retain(pick => not pick.is_for(stations[station], :s))
    picks.insert(0, Pick { ..p, phase: :s, sample: (p.sample + Int(gap)).clamp(0, 3999) })
  }

  shot = scene.shoot_with(picks)
  is_reported = text_of(shot.panel()[0]).trim() == "UNSURE: S MUST FOLLOW P"
  expect is_reported == (first_out_of_order(shot) is not none)
  expect_true_advice(shot)
}

// Checks the two lines about a source, and returns whatever follows its origin time.
fn expect_source(lines: [Text], source: Source) -> List<Text> {
  Place { east, north } = source.epicenter
  expect lines[0].words().list()[1..].join(" ") == "{east} km E, {north} km N"
  words = words_after(lines[1], "origin")
  expect (ms_of(words[0]) - source.origin_ms).abs() <= 5
  copy words[2..]
}

fn expect_captions(shot: Shot) {
  (lines, best, truth) = (captions(shot), shot.app.fit.best, shot.quake.source)
  has_estimate = shot.app.fit.picks.size >= 2
  if has_estimate {
    expect expect_source(lines[2..4], best) == []
  } else if shot.app.fit.picks.is_empty() and not shot.app.picks.is_empty() {
    expect lines[2].ends_with(" aside.") and lines[3] == ""
  } else {
    expect lines[2] == ""
  }

  if shot.app.is_revealed {
    miss = "{km_between(best.epicenter, truth.epicenter).to_fixed(0)} km away"
    expect expect_source(lines[4..6], truth).join(" ") == if has_estimate { miss } else { "" }
  } else {
    expect lines[4..].all(line => line == "")
  }
}

test "the captions give the estimate, and after the reveal the truth and the miss" (scene: Scene) {
  expect_captions(scene.shoot())
}

// A generated scene seldom has so few picks.
test "the estimate's caption waits for the second pick" {
  scene = Scene { is_revealed: each(false, true) }
  shot = scene.shoot_with(scene.picks()[..each(0..=2)])
  expect_captions(shot)
  expect_true_advice(shot)
}
