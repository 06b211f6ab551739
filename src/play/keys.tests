// What each key does, and how the cursor moves.
import ../app { Action }
import ../scene { trace_columns }
import ./player { Player, app_after, down, end, home, left, right, screen_after, shift_right, up }

test "single keys switch stations" {
  expect app_after(each(down, "j", "\t", "2")).selected == 1
  expect app_after(each(up, "k", "5")).selected == 4
  expect app_after("5j").selected == 0
}

test "every key in the README does what it says there" {
  (typed, action) = each(
    (down + " j \t 3", Action.select(2)),
    (up + " k 1", Action.select(0)),
    ("4", Action.select(3)),
    ("5", Action.select(4)),
    (left + " h", Action.slide(-1)),
    (right + " l", Action.slide(1)),
    ("\x1b[1;2D H \x1b[5~", Action.slide(-8)),
    (shift_right + " L \x1b[6~", Action.slide(8)),
    (home, Action.move_to(0)),
    (end, Action.move_to(3999)),
    ("+ =", Action.zoom(:closer)),
    ("-", Action.zoom(:farther)),
    ("0", Action.zoom(:whole_record)),
    ("p P", Action.mark(:p)),
    ("s S", Action.mark(:s)),
    ("x \x7f \x1b[3~", Action.erase),
    ("g", Action.step_grade),
    ("a", Action.toggle_aside),
    ("A", Action.toggle_station),
    ("r", Action.toggle_answer),
    ("c", Action.toggle_circles),
  )

  // From here, each of those actions leads somewhere else.
  start = app_after("2L++pl")
  var wanted = copy start
  wanted.apply(action, trace_columns)
  expect wanted != start
  for key in typed.split(' ') {
    var player = Player(start)
    _ = player.press(key)
    expect player.screen.app == wanted
  }
}

test "the cursor moves a column at a time, whatever the zoom" {
  expect screen_after(right + right + left).contains("cursor 2.00 s")
  expect screen_after(each(shift_right, "L")).contains("cursor 16.00 s")
  expect screen_after("L++++++l").contains("cursor 16.02 s   0.02 s a column")
  expect screen_after("L++++++l0").contains("cursor 16.02 s   2.00 s a column")
  expect screen_after(end).contains("cursor 79.98 s")
}

test "the cursor doesn't cut a number on the axis in two" {
  expect screen_after("Lll").contains("─▲20─") and screen_after("Llll").contains("─┴▲──")
}
