import ./scene { Scene, Shot, ms_of, words_after }

// The time after a label is right to the nearest hundredth, or is a dash if there's none.
fn expect_time(line: Str, label: Str, ms: Int?) {
  word = words_after(line, label)[0]
  if ms is some(exact) { expect (ms_of(word) - exact).abs() <= 5 } else { expect word == "-" }
}

fn expect_readouts(shot: Shot) {
  station = shot.quake.stations[shot.app.selected]
  for phase in Phase.all {
    line = shot.left_text(shot.row_of("{phase.letter} picked"))
    expect_time(line, "picked", shot.pick(shot.app.selected, phase).map(pick => 20 * pick.sample))
    expect_time(
      line,
      "{phase.name} predicted",
      shot.app.fit.estimate().map(estimate => estimate.arrival_ms(station, phase)),
    )

    if shot.app.is_revealed {
      expect_time(line, "★ true", shot.quake.source.arrival_ms(station, phase))
    } else {
      expect not line.contains("true")
    }
  }
}

test "the times below the axis are the selected station's, in full" (scene: Scene) {
  expect_readouts(scene.shoot())
}

// The lanes are at their narrowest here, since the extra row makes the map wider.
test "a true time keeps its last digit at 80 by 25" {
  expect_readouts(Scene { is_revealed: true, rows: 25 }.shoot())
}
