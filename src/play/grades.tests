// Grading picks, and setting them aside.
import ../app { App }
import ../earth { Phase }
import ../scene { Cell, Scene, text_of }
import ./player { Player, app_after, escape, quake_8_arrivals }

// Station 5's S is 3 s late.
fn Player.with_late_s() -> Player {
  Player.with_pairs(8, quake_8_arrivals[..4] + [(26.76s, 42.30s)])
}

// The banner and the map at 80 by 24.
fn chart_of(app: App) -> List<List<Cell>> { copy Scene {}.shoot_app(app).panel()[..16] }

test "grading a bad pick down lets the others show its error, and g comes round to good" {
  var player = Player.with_late_s()
  first = player.press("").runs()
  player.sees(["UNSURE: PICKS DISAGREE", "51 km E, 145 km N", "origin 7.97", "S+1.63●"])
  player.sees_after("g", ["LOCATED", "within 8 km", "52 km E, 140 km N", "origin 8.64", "S+2.39◐"])
  player.sees_after("g", ["LOCATED", "within 5 km", "53 km E, 137 km N", "origin 9.08", "S+2.84○"])
  expect player.press("g").runs() == first
}

test "a coarse pick that's graded down needn't widen the doubt, and keeps its flag" {
  var player = Player.with_pairs(8, quake_8_arrivals)
  player.move_to(30.16s)
  same = ["2.00 s a column", "53 km E, 136 km N"]
  player.sees_after("10p", same + ["UNSURE: FAR PLACES FIT TOO", "up to 13 km", "~P+0.00●"])
  player.sees_after("g", same + ["LOCATED", "within 7 km", "~P+0.00◐"])
  player.sees_after("g", same + ["LOCATED", "within 4 km", "~P+0.00○"])
  player.sees_after("a", same + ["LOCATED", "within 5 km", "~×+0.00○"])
}

test "picks that are all poor give the same place, with more doubt" {
  var player = Player.with_pairs(8, quake_8_arrivals)
  for station, (p, s) in quake_8_arrivals {
    for time in [p, s] {
      player.move_to(time)
      _ = player.press("{station + 1}gg")
    }
  }

  expect player.press("").text().count("○") == 10
  player.sees(["UNSURE: FAR PLACES FIT TOO", "up to 15 km", "53 km E, 136 km N"])
}

test "a pick that's aside stays on its trace, and can be graded, brought back or marked again" {
  var player = Player.with_late_s()
  first = player.press("").runs()
  poor = player.press("gg").runs()
  player.sees_after("ga", ["LOCATED", "within 5 km", "53 km E, 136 km N", "origin 9.19", "×+3.00●"])
  aside = player.press("").text()
  expect aside.contains("┃") and aside.contains("S picked 42.30")
  expect player.press("gg").text() == aside.replace("×+3.00●", "×+3.00○")
  expect player.press("a").runs() == poor
  expect player.press("as").runs() == first
}

test "A sets a whole station aside if any of its picks is in use, and otherwise brings it back" {
  var player = Player.with_pairs(8, quake_8_arrivals)
  player.sees_after("a", ["LOCATED", "within 5 km", "▲5"])
  player.sees_after("A", ["UNSURE: FAR PLACES FIT TOO", "up to 68 km", "△5"])
  expect player.press("").text().count("×") == 2
  player.sees_after("A", ["LOCATED", "within 4 km", "53 km E, 136 km N", "▲5"])
  expect player.press("").text().count("×") == 0
}

test "g, a and A do nothing at a station with no picks" {
  typed = each("", "Lplls2")
  expect app_after(typed + each("g", "a", "A")) == app_after(typed)
}

test "with its only pick aside the map is dark again, but q and n still ask first" {
  var player = Player(App(8))
  dark = chart_of(player.screen.app)
  expect player.press("p").text().count("█") > 28 * 13
  player.sees_after("a", ["UNSURE: TOO FEW PICKS", "1 pick is aside."])
  expect chart_of(player.screen.app) == dark

  aside = player.press("").runs()
  player.sees_after(each("q", "n"), ["Your picks will be lost"])
  expect player.press(escape).runs() == aside and not player.session.has_quit()
  _ = player.press("xq")
  expect player.session.has_quit()
}

test "a pick that's aside leaves the map and the predictions as if it were erased" (
  scene: Scene,
  choice: u8,
) {
  var picks = scene.picks()
  if picks.is_empty() { return }
  picks[choice % picks.size].is_aside = true
  shot = scene.shoot_with(picks)
  erased = scene.shoot_with(picks.filter(pick => not pick.is_aside))

  // Only the advice for too few picks may differ.
  is_too_few = text_of(shot.panel()[0]).contains("TOO FEW PICKS")
  rows = if is_too_few { shot.layout.map_rows + 2 } else { shot.panel().size }
  expect shot.panel()[..rows] == erased.panel()[..rows]
  for station in 0..5 {
    for phase in Phase.all {
      expect shot.app.predicted_ms(station, phase) == erased.app.predicted_ms(station, phase)
    }
  }
}
