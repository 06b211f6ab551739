import ./play/player { Player, closest_zoom, end, escape, home, screen_after }

test "the first screen shows every station's whole record" {
  screen = screen_after("")
  expect screen.contains("Sta {each(1..=5)}")
  expect screen.contains("┴20") and screen.contains("┴60") and screen.contains("2.00 s a column")
}

test "a small terminal asks for more room, and keeps the student's place" {
  var player = Player()
  before = player.press("L++").text()
  player.session.resize((79, 24))
  expect player.press("l").text().contains("at least 80 by 24")
  player.session.resize((80, 24))
  expect player.press("").text() == before
}

test "the help fits the smallest terminal, and takes the keys until it's closed" {
  screen = screen_after("?")
  expect screen.contains("Each trace jumps twice") and screen.contains("once it's revealed")
  expect screen.contains("~P      it was marked too far zoomed out")
  expect screen.contains("g    grade it") and screen.contains("● ◐ ○   it's good, fair")
  expect screen.contains("a    set it aside") and screen.contains("×+0.12  it's aside")
  expect screen.contains("t    review your picks")
  expect screen.contains("c    show or hide the circles") and screen.contains("station's circle")
  expect screen.contains("S-P     S minus P, and its radius")
  expect not screen.contains("…")
  expect screen_after("?lpr" + each(escape, "?", "q", "\r")) == screen_after("")
}

test "the title keeps all but the program's name beside the longest quake number" {
  (number, title) = each(
    (Int.max_value(), "quake 9223372036854775807   cursor 79.98 s   2.00 s a column"),
    (8, "Locate the Earthquake   quake 8   cursor 79.98 s   2.00 s a column"),
  )

  var player = Player(App(number))
  expect player.press(end).text().lines()[0] == title
}

test "the title is whole for a number of any length, with the name just when there's room" {
  var player = Player(App(10.pow(each(0..=18))))
  for columns in 80..=85 {
    player.session.resize((columns, 24))
    for (typed, cursor) in [(home, "0.00"), (end, "79.98")] {
      title = player.press(typed + closest_zoom).text().lines()[0]
      rest = "quake {player.screen.app.number}   cursor {cursor} s   0.02 s a column"
      named = "Locate the Earthquake   {rest}"
      expect title == if named.size <= columns { named } else { rest }
    }
  }
}

test "the bottom row names g, a, t and c too, once there's room for them" {
  (size, extra) = each(((80, 24), false), ((110, 24), false), ((111, 24), true), ((160, 48), true))
  var player = Player(size: size)
  more = if extra { "g grade  a aside  t table  c circles  " } else { "" }
  expect player.press("").text().lines()[size.1 - 1]
    == "↑↓ station  ←→ cursor  +- zoom  p s pick  {more}r reveal  n new  ? help  q quit"
}

test "no keys or sizes make the view panic" (steps: List<(u8, u8, u8)>) {
  var player = Player()
  _ = player.press("")
  for (choice, columns, rows) in steps.first_items(15) {
    events = player.session.active_events()
    player.session.send_event(events[choice % events.size])
    _ = player.press("")
    player.session.resize((Int(columns) + 60, rows / 4 + 18))
    _ = player.press("")
  }

  player.session.resize((0, 0))
  expect player.press("").text().is_blank()
}
