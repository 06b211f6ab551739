// Opening, reading and closing the table.
import ./player { Player, escape, home, left, quake_8_arrivals, up }

// Station 3's P is early, and station 5's S is late and poor.
fn Player.with_two_picks() -> Player {
  var player = Player.zoomed_in(8)
  player.mark(3, :p, 15.36s)
  player.mark(5, :s, 42.30s)
  _ = player.press("gg")
  player
}

test "t opens a table of all ten arrivals, with nothing of the answer" {
  var player = Player.with_two_picks()
  screen = player.words("t")
  expect screen.count("not picked") == 8
  expect screen.contains("Sta 3 P 15.36 good +0.00 │")
  expect screen.contains("Sta 5 S 42.30 poor +0.00 │")
  expect not screen.lower_ascii().contains(each("true", "error", "overrated"))
}

test "while the answer is revealed, the table has true times, errors and overrated picks" {
  var player = Player.with_two_picks()
  screen = player.words("rt")
  expect screen.contains("Sta 3 P 15.36 good +0.00 15.78 -0.42 overrated │")
  expect screen.contains("Sta 5 S 42.30 poor +0.00 39.30 +3.00 overrated │")
  expect screen.contains("Sta 1 P not picked 30.16 │")

  mended = player.words("t3g5at")
  expect mended.contains("Sta 3 P 15.36 fair 15.78 -0.42 │")
  expect mended.contains("Sta 5 S 42.30 poor aside 39.30 +3.00 │")

  hidden = player.words("trt")
  expect hidden.contains("Sta 3 P 15.36 fair │") and hidden.contains("Sta 1 P not picked │")
  expect not hidden.lower_ascii().contains(each("true", "error", "overrated"))
}

test "no key changes the exercise while the table is open, and t, Esc or q closes it" {
  var player = Player.with_two_picks()
  (closed, app) = (player.press("").runs(), player.screen.app)
  open = player.press("t").runs()
  for typed in "x r n y c g a A p s 1 j l L + - 0 ? \t \r \x7f {up} {left} {home}".split(' ') {
    expect player.press(typed).runs() == open and player.screen.app == app
  }

  expect player.press(each("t", escape, "q")).runs() == closed and player.screen.app == app
  expect not player.session.has_quit()
}

test "a residual of over 10 s is in whole seconds beside the trace, and in full in the table" {
  var player = Player.with_pairs(8, quake_8_arrivals)
  player.mark(5, :s, 79.98s)
  player.sees(["S+30s ●"])
  expect player.words("t").contains("Sta 5 S 79.98 good +30.48 │")
  player.sees_after("ta", ["×+41s ●"])
  expect player.words("t").contains("Sta 5 S 79.98 good aside +40.68 │")
}
