import ./app
import ./earth { Place }
import ./locate { Source }
import ./scene { Scene, Shot, ms_of, text_of }

// The words of each of the table's rows, from the top down.
fn rows_of(shot: Shot) -> List<List<Text>> {
  top = shot.cells.find_where(row => text_of(row).contains("Arrival")) else panic("it isn't open")
  left = shot.cells[top].find_where(cell => cell.char == 'A') else panic("it has a heading")
  shot.cells[top + 1..top + 11].map(row => {
    inside = row[left..].split_where(cell => cell.char == '│')[0]
    text_of(inside).words().map(word => copy word)
  })
}

// Takes the first word, which is this time to the nearest hundredth.
fn expect_time(edit words: List<Text>, ms: Int, is_signed: Bool = false) {
  word = words.remove(0)
  expect (ms_of(word) - ms).abs() <= 5 and (word[0] is '+' | '-') == is_signed
}

fn expect_word(edit words: List<Text>, word: Str) {
  first = words.remove(0)
  expect first == word
}

fn expect_table(shot: Shot) {
  for at, row in rows_of(shot) {
    (station, phase) = (at / 2, Phase.all[at % 2])
    place = shot.quake.stations[station]
    expect row[..3].join(" ") == "Sta {station + 1} {phase.letter}"

    var words = copy row[3..]
    if shot.pick(station, phase) is some(pick) {
      expect_time(edit words, 20 * pick.sample)
      expect_word(edit words, ["good", "fair", "poor"][Int(pick.grade)])
      if pick.is_aside { expect_word(edit words, "aside") }
      if 20 * pick.width > 600 { expect_word(edit words, "coarse") }
      if shot.app.fit.estimate() is some(estimate) {
        late_ms = 20 * pick.sample - estimate.arrival_ms(place, phase)
        expect_time(edit words, late_ms, is_signed: true)
      }
    } else {
      for word in ["not", "picked"] { expect_word(edit words, word) }
    }

    if shot.app.is_revealed {
      true_ms = shot.quake.source.arrival_ms(place, phase)
      expect_time(edit words, true_ms)
      if shot.pick(station, phase) is some(pick) {
        error_ms = 20 * pick.sample - true_ms
        expect_time(edit words, error_ms, is_signed: true)
        if not pick.is_aside and error_ms.abs() > 300 * [1, 2, 4][Int(pick.grade)] {
          expect_word(edit words, "overrated")
        }
      }
    }

    expect words == []
  }
}

test "the table has every arrival in order, with just what's known of it" (scene: Scene) {
  expect_table(scene.shoot_app(scene.shoot().app, :table_of_picks))
}

// A generated scene seldom has so few picks.
test "residuals wait for the second pick in use" {
  scene = Scene { aside: [true; 10] }
  var picks = scene.picks()
  for at in 0..each(0..=2) { picks[at].is_aside = false }
  expect_table(scene.shoot_app(scene.shoot_with(picks).app, :table_of_picks))
}

test "the longest rows fit the smallest terminal" {
  scene = Scene { widths: [100; 10], aside: [each(false, true); 10], is_revealed: true }
  var picks = scene.picks()
  for at, edit pick in picks {
    pick.sample = if at % 3 == 0 { 0 } else { 3999 }
  }

  shot = scene.shoot_app(scene.shoot_with(picks).app, :table_of_picks)
  expect_table(shot)
  expect not shot.cells.any(row => text_of(row).contains("…"))
}

test "a pick is overrated only beyond 0.3 s times its factor, either way" {
  (grade, limit_ms) = each((Grade.good, 300), (Grade.fair, 600), (Grade.poor, 1200))
  (sign, beyond_ms) = (each(-1, 1), each(0, 1))
  scene = Scene { grades: [grade; 10], is_revealed: true }
  shot = scene.shoot()

  // Moving the origin time gives the first pick just this error.
  source = shot.quake.source
  origin_ms =
    source.origin_ms + source.residual_ms(shot.app.picks[0]) - sign * (limit_ms + beyond_ms)
  moved = app.with_source(shot.app, Source { ..source, origin_ms })
  expect rows_of(scene.shoot_app(moved, :table_of_picks))[0].has("overrated") == (beyond_ms == 1)
}

test "until the reveal, the table is the same whatever the hidden source is" (
  scene: Scene,
  other: Place,
  origin_ms: u16,
) {
  real = Scene { ..scene, is_revealed: false }.shoot().app
  decoy = app.with_source(real, Source { epicenter: other, origin_ms })
  expect scene.shoot_app(real, :table_of_picks).cells
    == scene.shoot_app(decoy, :table_of_picks).cells
}
