// Marking and erasing picks, and the lines that they put on a trace.
import ../app { App }
import ../earth { Phase }
import ../locate { Pick }
import ../scene { Scene, Shot, text_of }
import ../timeline { Zoom }
import ./player { Player, end, home, left, right, quake_8_arrivals, screen_after }

// The lines across the selected station's lane, each with how many columns it's right of the
// cursor.
fn lines_by_cursor(shot: Shot) -> List<(Int, Char)> {
  (rows, cursor) = (shot.lane(shot.app.selected)[1..], shot.ruler().cursor_column)
  var lines = List<(Int, Char)>()
  for column in 0..shot.layout.trace_columns {
    row = rows.first_where(row => row[column].char is '┃' | '│' | '┊') else continue
    lines.push((column - cursor, row[column].char))
  }

  lines
}

test "a pick is marked where the cursor was" {
  var player = Player()
  player.sees_after("Lplllsl", ["P picked 16.00", "S picked 22.00"])
  heading = player.shot("").lane(0)[0].map(cell => cell.char)
  expect heading.find('P') == 8 and heading.find('S') == 11
  expect player.press("x").text().contains("S picked -")
}

test "a new pick's line shows before the cursor moves on" {
  var player = Player()
  expect player.shot("l").lane(0)[1][1].char == '│'
  expect player.shot("p").lane(0)[1][1].char == '┃'
}

test "predictions appear on every trace with the second pick" {
  expect screen_after("Lp").contains("p predicted -")
  screen = screen_after("Lplllsl")
  expect screen.contains("p predicted 16.0") and screen.contains("s predicted 2")
  headings = screen.lines().filter(line => line.starts_with(" Sta "))
  expect headings.size == 5 and headings.all(line => line.char_list().first_items(48).has('p'))
}

test "marks in one column all keep their letters" {
  var player = Player()
  heading = player.shot("L++++++pls0").lane(0)[0].map(cell => cell.char)
  expect heading[8] == 'P' and ['S', 'p', 's'].all(letter => heading[6..=11].has(letter))
}

test "no mark or cursor covers any of the trace" {
  var unmarked = Player(), marked = Player()
  before = unmarked.shot(end).lane(0)
  after = marked.shot("lplslllllllll".repeat(each(1, 2, 3))).lane(0)
  for row, cells in before {
    for column, cell in cells {
      if cell.has_dots() { expect after[row][column].char == cell.char }
    }
  }
}

test "zooming and resizing never shift a pick" (zooms: List<Zoom>, extra_columns: u8) {
  var player = Player()
  _ = player.press("L++++++lllp")
  player.session.resize((80 + Int(extra_columns), 24))
  for zoom in zooms.first_items(12) {
    frame = player.press(match zoom {
      :closer => "+"
      :farther => "-"
      :whole_record => "0"
    })

    expect frame.text().contains("P picked 16.06") and frame.text().contains("cursor 16.06")

    // The cursor hasn't moved, so the pick's letter is still right above it.
    lines = frame.text().lines()
    axis = lines.first_where(line => line.starts_with("seconds")) else panic("there's no axis")
    expect lines[1].char_list().find('P') == axis.char_list().find('▲')
  }
}

// Quake 19 is so near station 4 that P ends one column of the whole record, and S ends the next.
test "x erases the pick that the cursor is on, however near the other is in time" {
  var player = Player(App(19))
  for phase in Phase.all { player.mark(4, phase, player.onset(4, phase)) }
  lines = player.press(home + "llll").text().lines()
  heading = lines.first_where(line => line.starts_with(" Sta 4")) else panic("there's no lane")
  axis = lines.first_where(line => line.starts_with("seconds")) else panic("there's no axis")
  expect heading.char_list().find_last_where(char => char == 'S') == axis.char_list().find('▲')

  screen = player.press("x").text()
  expect screen.contains("P picked 7.92") and screen.contains("S picked -")
}

test "x takes one pick, and leaves none that's drawn nearer the cursor" (
  scene: Scene,
  offsets: [i8; 2],
) {
  shot = scene.shoot_with([])
  (ruler, cursor) = (shot.ruler(), shot.app.timeline.cursor)

  // Within two columns of the cursor, where columns and times are likeliest to disagree.
  picks = Phase.all.map(phase => Pick {
    station: shot.quake.stations[scene.selected],
    phase,
    sample: (cursor + Int(offsets[Int(phase)]) * ruler.scale / 64).clamp(0, 3999),
    width: 1,
  })

  var player = Player(app.with_picks(shot.app, picks), (scene.columns, scene.rows))
  _ = player.press("x")
  [kept] = player.screen.app.fit.picks else panic("x takes one of the two")
  lost = picks[1 - Int(kept.phase)]
  expect ruler.columns_to(lost.sample) <= ruler.columns_to(kept.sample)
}

test "midway between a P and an S, g, a and x all take the P" {
  var player = Player(App(8))
  _ = player.press(right.repeat(5) + "p" + right.repeat(4) + "s" + left.repeat(2))
  player.sees(["cursor 14.00 s", "P picked 10.00", "S picked 18.00"])
  s = player.shot("").pick(0, :s) else panic("it's marked")
  expect s.grade == :good and not s.is_aside

  (graded, aside, erased) = (player.shot("g"), player.shot("a"), player.shot("x"))
  expect graded.pick(0, :p)?.grade == :fair
  expect aside.pick(0, :p)?.is_aside == true
  expect erased.pick(0, :p) is none
  for shot in [graded, aside, erased] { expect shot.pick(0, :s) == s }
}

test "a star or a prediction shares a pick's line if its printed time is in that column" {
  one_line: List<(Int, Char)> = [(0, '┃')]
  two_lines: List<(Int, Char)> = [(-1, '┊'), (0, '┃')]
  (station, time, readout, lines) = each(
    (5, 39.30s, "S picked 39.30 s predicted 39.30  ★ true 39.30", one_line),
    (5, 26.76s, "P picked 26.76 p predicted 26.75  ★ true 26.76", two_lines),
    (4, 22.24s, "S picked 22.24 s predicted 22.25  ★ true 22.25", one_line),
  )

  var player = Player.with_pairs(8, quake_8_arrivals)
  player.move_to(time)
  player.sees_after("r{station}", [readout])
  shot = player.shot("")
  expect lines_by_cursor(shot) == lines
  expect text_of(shot.lane(station - 1)[0]).trim().char_count() == 3
}
