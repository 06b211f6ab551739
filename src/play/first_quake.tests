// The worked example in README.md. If one changes, so must the other.
import ../app { App }
import ./player { Player }

test "the README's first quake runs as shown" {
  var player = Player(App(8), (80, 24))
  player.sees(["UNSURE: TOO FEW PICKS"])
  player.sees_after("3L+++", ["cursor 16.00 s   0.20 s a column"])
  player.sees_after("hp", ["P picked 15.80", "█".repeat(28)])
  player.sees_after("LLLhs", ["S picked 20.40"])
  player.sees_after("4HHhhp", ["P picked 16.80"])
  player.sees_after("LLLllls", ["S picked 22.20"])
  player.sees(["Needs 4 picks from 3 stations.", "You have 4 from 2."])
  player.sees_after("5LLLhhp", ["P picked 26.60", "UNSURE: IS IT P OR S?"])
  player.sees_after("LLLLLLLLhs", ["S picked 39.20", "LOCATED"])
  player.sees(["Every place on the map that", "fits is within 7 km of the +."])
  player.sees(["+ 53 km E, 135 km N", "origin 9.31 s"])
  player.sees_after("r", ["★ 53 km E, 136 km N", "origin 9.19 s, 1 km away"])
}
