// Quitting, and going on to the next quake.
import ../app { App }
import ./player { Player, app_after, escape, screen_after }

fn quits_after(typed: Str) -> Bool {
  var player = Player(App(8))
  _ = player.press(typed)
  player.session.has_quit()
}

test "n goes on to a fresh quake, and asks first if that would lose unfinished work" {
  expect app_after(each("n", "Lprn", "Lpny")) == App(2)
  expect screen_after("Lpn").contains("Your picks will be lost")
  expect screen_after("Lpn" + each(escape, "n", "q")) == screen_after("Lp")
}

test "after the largest quake number comes a fresh quake 1" {
  var player = Player(App(Int.max_value()))
  title = player.press("3++Lcpny").text().lines()[0]
  expect title == "Locate the Earthquake   quake 1   cursor 0.00 s   2.00 s a column"
  expect player.screen.app.selected == 0 and player.screen.app.picks.is_empty()
}

test "q asks first just when there are picks and the answer is hidden" {
  expect quits_after(each("q", "prq", "pxq", "pqy", "pqqqy", "prrqy"))
  expect not quits_after(each("pq", "prrq", "pqq", "pqqy", "pqny", "pq\r", "?q", "pnq"))
  expect screen_after("Lpq").contains("Press y to quit")
}

test "going back from the question about quitting changes nothing" {
  typed = "Lpq" + each("", "lsxr2+?") + each(escape, "n", "q")
  expect screen_after(typed) == screen_after("Lp") and app_after(typed) == app_after("Lp")
}

test "no one key quits, or loses more than one pick, while the answer is hidden" {
  var start = Player()
  _ = start.press("Lplls2p")
  for event in start.session.active_events() {
    var player = Player(start.screen.app)
    player.session.send_event(event)
    _ = player.press("")
    expect not player.session.has_quit() and player.screen.app.picks.size >= 2
  }
}

test "q quits at once on a terminal that's too small, even with picks or a dialog open" {
  var player = Player()
  _ = player.press(each("p", "pq", "pn", "p?", "pt"))
  player.session.resize(each((79, 24), (80, 23), (1, 1), (0, 0)))
  _ = player.press("y")
  expect not player.session.has_quit()
  _ = player.press("q")
  expect player.session.has_quit()
}
