// Revealing the answer, and keeping it hidden until then.
import ../app { App }
import ../earth { Place }
import ../locate { Source }
import ../scene { Scene }
import ./player { Player, quake_8_arrivals, screen_after }

test "r reveals the true location and arrival times, and hides them again" {
  var player = Player(App(8))
  for station in 1..=5 {
    player.mark(station, :p, player.onset(station, :p) + (station - 1) * 0.1s)
  }

  before = player.press("1").text()
  fit = player.screen.app.fit
  expect not before.contains("★")

  // The quake is 125.82 km from the first station, counting its depth.
  screen = player.press("r").text()
  expect screen.contains("★ 53 km E, 136 km N") and screen.contains("origin 9.19 s, ")
  expect screen.contains("★ true 30.16") and screen.contains("★ true 45.14")
  expect screen.count("★") == 10 + 2 + 1 + 1  // Traces, readouts, the map and its caption.
  expect player.screen.app.fit == fit and player.press("r").text() == before
}

test "the answer can be revealed with no picks" {
  expect screen_after("r").contains("★ 164 km E, 125 km N")
}

test "picks can be changed after the reveal, and the miss follows them" {
  var player = Player.with_pairs(8, quake_8_arrivals)
  _ = player.press("r")
  player.mark(5, :s, 42.30s)
  player.sees(["★ 53 km E, 136 km N", "? 51 km E, 145 km N", ", 9 km away"])
  player.sees_after("g", ["LOCATED", "within 8 km", "+ 52 km E, 140 km N", ", 4 km away"])
}

test "until the reveal, no key shows anything of the hidden source" (
  choices: List<u8>,
  other: Place,
) {
  var real = Player()
  var decoy = Player(app.with_source(App(1), Source { epicenter: other, origin_ms: 1 }))
  expect real.press("Lpls2p").runs() == decoy.press("Lpls2p").runs()
  for choice in choices.first_items(12) {
    events = real.session.active_events()
      .filter(event => event is not :key(:char('r' | 'q' | 'n' | '?'), _))
    real.session.send_event(events[choice % events.size])
    decoy.session.send_event(events[choice % events.size])
    expect real.press("").runs() == decoy.press("").runs()
  }

  // r does nothing while the table is open.
  reveal_keys = if real.screen.dialog == :table_of_picks { "tr" } else { "r" }
  expect real.press(reveal_keys).runs() != decoy.press(reveal_keys).runs()
}

test "however good the picks are, the screen shows nothing of the hidden source" (
  scene: Scene,
  other: Place,
  origin_ms: u16,
) {
  real = Scene { ..scene, is_revealed: false }.shoot()
  decoy = scene.shoot_app(app.with_source(real.app, Source { epicenter: other, origin_ms }))
  expect real.cells == decoy.cells
}
