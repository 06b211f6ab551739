// What the banner and the advice say as picks come and go.
import ../app { App }
import ../earth { Phase }
import ../scene { text_of }
import ./player { Player, closest_zoom, quake_11_arrivals, quake_8_arrivals }

// Quake 6691's arrivals at its first four stations, which stand in a line.
const quake_6691_line = [(10.74s, 16.82s), (13.66s, 21.84s), (20.48s, 33.54s), (28.10s, 46.60s)]

// Quake 11's arrivals, but with station 4's S at this time. Its P is at 6.70 s.
fn Player.with_early_s(time: Duration) -> Player {
  var pairs = copy quake_11_arrivals
  pairs[3].1 = time
  Player.with_pairs(11, pairs)
}

fn asks_about(station: Int) -> List<Text> {
  ["UNSURE: IS IT P OR S?", "At station {station}, mark both waves."]
}

test "the map is in doubt until there are enough picks, and they're narrow enough" {
  (zoom, banner) = each((closest_zoom, "LOCATED"), ("", "Places up to 18 km away fit."))
  var player = Player()
  expect player.press(zoom).text().contains("UNSURE: TOO FEW PICKS")
  for (station, phase, wanted) in [
    (1, Phase.p, "You have 1 from 1."),
    (1, :s, "UNSURE: TOO FEW PICKS"),
    (2, :p, "UNSURE: TOO FEW PICKS"),
    (2, :s, "You have 4 from 2."),
  ] {
    player.mark(station, phase, player.onset(station, phase))
    player.sees([wanted])
  }

  for station in 3..=5 { player.mark(station, :p, player.onset(station, :p)) }
  player.mark(5, :s, player.onset(5, :s))
  screen = player.press("").text()
  expect screen.contains(banner) and screen.contains("UNSURE") == (banner != "LOCATED")
}

test "a bad pick brings the doubt back, and erasing it clears that" {
  zoom = each(closest_zoom, "")
  var player = Player()
  _ = player.press(zoom)
  player.mark_pairs(player.onsets())

  // This station's S is less than 5 s after its P.
  (phase, banner, coarse_km) =
    each((Phase.s, "UNSURE: PICKS DISAGREE", 18), (Phase.p, "UNSURE: S MUST FOLLOW P", 17))
  cleared = if zoom == closest_zoom { "LOCATED" } else { "Places up to {coarse_km} km away fit." }
  player.mark(3, phase, player.onset(3, phase) + 5s)
  player.sees([banner])
  player.sees_after("x", [cleared])
}

// Quake 8's first four stations stand in a line.
test "a mirror image is flagged until a station off the line is picked" {
  var player = Player.zoomed_in(8)
  player.mark_pairs(player.onsets()[..4])
  player.sees(["UNSURE: FAR PLACES FIT TOO"])
  player.mark(5, :p, player.onset(5, :p))
  player.sees(["LOCATED"])
}

test "picks that agree on a place at the map's edge aren't LOCATED" {
  var player = Player.zoomed_in(8)
  for (station, p, s) in [(1, 25.30s, 39.70s), (4, 25.60s, 40.30s), (5, 31.70s, 50.80s)] {
    player.mark(station, :p, p)
    player.mark(station, :s, s)
  }

  player.sees(["UNSURE: AT THE MAP'S EDGE", "? 100 km E, 199 km N", "origin 4.99 s"])
  player.sees(["A better fit may lie beyond", "the edge of the map."])
}

test "picks that disagree are reported ahead of an estimate at the map's edge" {
  var player = Player.with_pairs(8, quake_8_arrivals)
  player.mark(5, :s, 79.98s)
  player.sees(["UNSURE: PICKS DISAGREE", "They scatter by 12.72 s.", "? 38 km E, 199 km N"])
  player.sees_after("a", ["LOCATED", "within 5 km", "+ 53 km E, 136 km N"])
}

test "picks that are all early are LOCATED, and a prediction before the record has no mark" {
  var player = Player.with_pairs(8, [(10.16s, 25.14s), (2.20s, 11.50s)])
  player.mark(5, :p, 6.76s)
  player.mark(5, :s, 19.30s)
  player.sees(["LOCATED", "within 5 km", "+ 53 km E, 136 km N", "origin -10.81 s"])
  player.sees_after("30", ["p predicted -4.22", "s predicted 0.49"])
  expect text_of(player.shot("").lane(2)[0]).trim() == "s"
}

test "an S that isn't after its P is never LOCATED, however well the picks fit" {
  var player = Player.with_early_s(each(6.68s, 6.70s))
  player.sees(["UNSURE: S MUST FOLLOW P", "At station 4,", "? 153 km E, 34 km N"])
  player.mark(4, :s, 7.92s)
  player.sees(["LOCATED", "within 3 km", "+ 152 km E, 36 km N"])
}

test "the advice names the lowest-numbered station whose S isn't after its P" {
  var player = Player(App(8))
  for (typed, station) in [("5ps", 5), ("2ps", 2), ("x", 5)] {
    screen = player.press(typed).text()
    expect screen.contains("UNSURE: S MUST FOLLOW P") and screen.contains("At station {station},")
  }

  expect player.press("5x").text().contains("UNSURE: TOO FEW PICKS")
}

test "an S that isn't after its P is in doubt at any grade, until it's set aside" {
  var player = Player.with_early_s(6.68s)
  player.move_to(6.68s)
  player.sees_after("4gg", ["UNSURE: S MUST FOLLOW P", "○"])
  player.sees_after("a", ["LOCATED", "within 3 km", "152 km E, 36 km N", "×-1.24○"])
}

test "a lone S that's taken for a P isn't LOCATED at the mirror image" {
  var player = Player.with_pairs(6691, quake_6691_line)
  player.mark(5, :p, 25.50s)
  player.sees(asks_about(5) + ["? 28 km E, 44 km N"])
  player.sees_after("xs", asks_about(5) + ["? 27 km E, 144 km N"])
  player.mark(5, :p, 15.80s)
  player.sees(["LOCATED", "within 3 km", "+ 27 km E, 144 km N"])
  player.sees_after("a", asks_about(5))
  player.sees_after("a", ["LOCATED"])
  player.move_to(25.50s)
  player.sees_after("a", ["LOCATED", "within 4 km"])
}

test "a lone pick is asked about at any grade, until it's set aside" {
  var player = Player.with_pairs(6691, quake_6691_line)
  player.mark(5, :p, 25.50s)
  for grade in ["◐", "○"] {
    player.sees_after("g", asks_about(5) + [grade, "? 29 km E, 45 km N"])
  }

  player.sees_after("a", ["UNSURE: FAR PLACES FIT TOO", "up to 104 km", "? 27 km E, 144 km N"])
}

test "the advice names the lowest-numbered station whose lone pick could be the other wave" {
  var player = Player.with_pairs(18, [(9.28s, 13.50s)])
  player.mark(2, :p, 8.30s)
  player.sees(["UNSURE: TOO FEW PICKS"])
  player.mark(3, :p, 12.80s)
  player.sees(asks_about(3))
  player.mark(3, :p, 8.86s)
  player.sees(asks_about(2))

  // The order of marking makes no difference.
  player.mark(2, :p, 8.30s)
  player.sees(asks_about(2))
  player.mark(3, :s, 12.80s)
  player.sees(["LOCATED", "within 3 km", "+ 137 km E, 157 km N"])
}

test "with a mirror image off the map, the advice and the help say that only the map counts" {
  var player = Player.zoomed_in(272)
  for (station, p, s) in [(1, 24.22s, 38.26s), (3, 19.02s, 29.34s), (5, 22.76s, 35.74s)] {
    player.mark(station, :p, p)
    player.mark(station, :s, s)
  }

  player.sees(["LOCATED", "+ 123 km E, 94 km N"])
  player.sees(["Every place on the map that", "fits is within 6 km of the +."])
  player.sees_after("?", ["Every quake is on the map"])
}
