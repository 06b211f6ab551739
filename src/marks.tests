import ./scene { Ruler, Scene, Shot }

data WantedMark { ms: Int, letter: Char, glyph: Char, tint: Color }

// What a lane should be marked with. Where two share a column, the earlier one gets the line.
fn wanted_marks(shot: Shot, station: StationIndex) -> List<WantedMark> {
  place = shot.quake.stations[station]
  var marks = List<WantedMark>()
  for (phase, letter) in [(Phase.p, 'P'), (:s, 'S')] {
    pick = shot.pick(station, phase) else continue
    marks.push(WantedMark {
      ms: 20 * pick.sample,
      letter,
      glyph: '┃',
      tint: theme.phase_tint(phase),
    })
  }

  for phase in Phase.all {
    if not shot.app.is_revealed { continue }
    ms = shot.quake.source.arrival_ms(place, phase)
    marks.push(WantedMark { ms, letter: '★', glyph: '│', tint: theme.truth_tint })
  }

  for (phase, letter) in [(Phase.p, 'p'), (:s, 's')] {
    estimate = shot.app.fit.estimate() else continue
    ms = estimate.arrival_ms(place, phase)
    marks.push(WantedMark { ms, letter, glyph: '┊', tint: theme.predicted_tint })
  }

  marks
}

fn expect_marks(shot: Shot, station: StationIndex) {
  (lane, ruler, marks) = (shot.lane(station), shot.ruler(), wanted_marks(shot, station))
  var letters = List<Char>()
  for column, heading in lane[0] {
    here = marks.filter(mark => ruler.holds(column, mark.ms))
    letters.extend(here.map(mark => mark.letter))
    if here.first() is some(mark) { expect heading.char == mark.letter }

    // Only a pick's line shows through the cursor's.
    is_cursor = station == shot.app.selected and column == ruler.cursor_column
    (glyph, tint) = match here.first() {
      some(mark) if mark.glyph == '┃' or not is_cursor => (mark.glyph, mark.tint)
      else => if is_cursor { ('│', Color.numbered(240)) } else { (' ', theme.paper) }
    }

    for row in lane[1..] {
      cell = row[column]
      if cell.has_dots() { expect cell.style.background == tint } else { expect cell.char == glyph }
    }
  }

  expect lane[0].map(cell => cell.char).filter(char => char != ' ').sorted() == letters.sorted()
}

test "each lane has its own station's marks, each in the column of its time" (scene: Scene) {
  shot = scene.shoot()
  for station in 0..5 { expect_marks(shot, station) }
}

test "marks are exact to the sample at the closest zoom" {
  var scene = Scene { selected: each(0, 3), cursor: (each(Phase.all), 5), zooms: 7 }
  scene.attempts[0] = :off(-9)
  scene.attempts[7] = :off(12)
  shot = Scene { ..scene, is_revealed: true }.shoot()
  expect shot.ruler().scale == 1
  expect shot.lane(scene.selected)[0].count(cell => cell.char != ' ') == 3
  for station in 0..5 { expect_marks(shot, station) }
}

test "every millisecond near either end of the record is in the column of its printed time" {
  (scale, near_ms) = (each(1, 2, 5, 25, 100, 106), each(0, 80_000))
  window = Window { first_bin: max(near_ms / 20 / scale - 20, 0), scale, columns: 40 }
  ruler = Ruler { first_sample: window.first_bin * scale, scale, cursor_column: 0 }
  for ms in near_ms - 2500..near_ms + 2500 {
    for column in 0..40 {
      expect (column_at(ms, window) == column) == ruler.holds(column, ms)
    }
  }
}
