import ./scene { Scene, Shot, ms_of, text_of }

// The words of each of the table's rows, from the top down.
fn rows_of(shot: Shot) -> List<List<Text>> {
  top = shot.cells.find_where(row => text_of(row).contains("Arrival")) else panic("it isn't open")
  left = shot.cells[top].find_where(cell => cell.char == 'A') else panic("it has a heading")
  shot.cells[top + 1..top + 11].map(row => {
    inside = row[left..].split_where(cell => cell.char == '│')[0]
    text_of(inside).words().map(word => copy word)
  })
}

// Takes the first word, which is this time to the nearest hundredth.
fn expect_time(edit words: List<Text>, ms: Int, is_signed: Bool = false) {
  word = words.remove(0)
  expect (ms_of(word) - ms).abs() <= 5 and (word[0] is '+' | '-') == is_signed
}

fn expect_word(edit words: List<Text>, word: Str) {
  first = words.remove(0)
  expect first == word
}

fn expect_table(shot: Shot) {
  for at, row in rows_of(shot) {
    (station, phase) = (at / 2, Phase.all[at % 2])
    place = shot.quake.stations[station]
    expect row[..3].join(" ") == "Sta {station + 1} {phase.letter}"

    var words = copy row[3..]
    if shot.pick(station, phase) is some(pick) {
      expect_time(edit words, 20 * pick.sample)
      expect_word(edit words, ["good", "fair", "poor"][Int(pick.grade)])
      if pick.is_aside { expect_word(edit words, "aside") }
      if 20 * pick.width > 600 { expect_word(edit words, "coarse") }
      if shot.app.fit.estimate() is some(estimate) {
        late_ms = 20 * pick.sample - estimate.arrival_ms(place, phase)
        expect_time(edit words, late_ms, is_signed: true)
      }
    } else {
      for word in ["not", "picked"] { expect_word(edit words, word) }
    }

    expect words == []
  }
}

test "the table has every arrival in order, with just what's known of it" (scene: Scene) {
  expect_table(scene.shoot_app(scene.shoot().app, :table_of_picks))
}

// A generated scene seldom has so few picks.
test "residuals wait for the second pick in use" {
  scene = Scene { aside: [true; 10] }
  var picks = scene.picks()
  for at in 0..each(0..=2) { picks[at].is_aside = false }
  expect_table(scene.shoot_app(scene.shoot_with(picks).app, :table_of_picks))
}
