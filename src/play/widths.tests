// How the zoom that a pick was marked at adds to the doubt.
import ../app { App }
import ../doubt
import ../earth { Phase, Place }
import ../locate { Pick, Source }
import ../quake { Quake, QuakeNumber }
import ../scene { Scene, ms_of, words_after }
import ./player { Player, StationNumber, closest_zoom, end, home, left, quake_8_arrivals, right }

fn flag_count(screen: Str) -> Int { screen.lines().count(line => line.starts_with("~")) }

// The columns of the whole record that hold quake 1910's arrivals.
const quake_1910_columns = [(24.00s, 34.00s), (20.00s, 28.00s), (22.00s, 32.00s)]

type Zooms = Int where 0 <= it <= 7

// How the traces are shown: on how wide a terminal, and how many steps in from the whole record.
data Sight { extra_columns: u8, zooms: Zooms }

// Returns the time that a column then covers, going by the title.
fn Player.look(edit self, sight: Sight) -> Duration {
  @session.resize((80 + Int(sight.extra_columns), 24))
  screen = @press("0" + "+".repeat(sight.zooms)).text()
  Duration.from_ms(ms_of(words_after(screen, "cursor")[2]))
}

// A plain model of which places fit. `widths_ms` is for P and then S at each station in turn.
fn expect_places_that_fit(app: App, widths_ms: [Int]) {
  fit = app.fit
  scatter = (F64(fit.least_misfit()) / 16.0 / F64(max(fit.picks.size - 3, 1))).sqrt() / 1000.0
  error = max(max(0.3, scatter), F64(widths_ms.max() else 0) / 2000.0)
  picks = fit.picks.map(pick => {
    station = app.stations().find(pick.station) else panic("it's at a station")
    (pick, widths_ms[2 * station + Int(pick.phase)])
  })

  for north in 0..200 {
    for east in 0..200 {
      place = Place { east, north }
      beyond = F64(fit.misfit(place) - fit.least_misfit()) / 16e6 - 6.0 * error * error
      if has_origin_within_widths(picks, place) {
        expect doubt.is_plausible(fit, place)
      } else if beyond.abs() > 1e-5 {
        expect doubt.is_plausible(fit, place) == (beyond < 0.0)
      }
    }
  }
}

// If any origin time will do, so will one that leaves some pick exactly its width late.
fn has_origin_within_widths(picks: [(Pick, Int)], epicenter: Place) -> Bool {
  picks.any(((late, late_ms)) => {
    source = Source {
      epicenter,
      origin_ms: Source { epicenter, origin_ms: 0 }.residual_ms(late) - late_ms,
    }

    picks.all(((pick, width_ms)) => source.residual_ms(pick).abs() <= width_ms)
  })
}

test "picks that are made zoomed out leave a quake and its mirror image in doubt" {
  var player = Player(App(1910))
  player.mark_pairs(quake_1910_columns)
  screen = player.press("").text()
  expect screen.contains("UNSURE: FAR PLACES FIT TOO") and screen.contains("up to 156 km")
  expect screen.contains("? 117 km E, 171 km N") and screen.contains("origin 8.81 s")
  expect flag_count(screen) == 6 and screen.contains("Zoom in, mark ~ picks again.")

  truth = Place { east: 117, north: 36 }
  expect Quake(1910).source.epicenter == truth and player.shot("").has_block_at(truth)
}

test "zooming in or resizing afterward makes coarse picks no better" {
  var player = Player(App(1910))
  player.mark_pairs(quake_1910_columns)
  zoomed = player.press(closest_zoom).text()
  player.session.resize((160, 48))
  for screen in [zoomed, player.press("").text()] {
    expect screen.contains("0.02 s a column") and flag_count(screen) == 6
    expect screen.contains("UNSURE: FAR PLACES FIT TOO") and screen.contains("up to 156 km")
    expect screen.contains("? 117 km E, 171 km N") and screen.contains("origin 8.81 s")
  }
}

test "a pick that's marked again takes the width of that moment" {
  var player = Player.with_pairs(8, quake_8_arrivals)
  player.move_to(30.16s)
  for (typed, column, banner, distance, flags) in [
    ("1", "0.02", "LOCATED", "within 4 km", 0),
    ("----p", "0.50", "LOCATED", "within 4 km", 0),
    ("-p", "1.00", "LOCATED", "within 7 km", 1),
    ("-p", "2.00", "UNSURE: FAR PLACES FIT TOO", "up to 13 km", 1),
    (closest_zoom + "p", "0.02", "LOCATED", "within 4 km", 0),
  ] {
    screen = player.press(typed).text()
    expect screen.contains("{column} s a column") and screen.contains("P picked 30.16")
    expect screen.contains(banner) and screen.contains(distance)
    expect flag_count(screen) == flags and screen.lines()[2].starts_with("~P") == (flags == 1)
    expect screen.contains("53 km E, 136 km N") and screen.contains("origin 9.19 s")
  }
}

test "the places that fit allow for the zoom that each pick was last marked at" (
  number: QuakeNumber,
  marks: [(StationNumber, Phase, i8, Sight); 4],
  last: Sight,
) {
  var player = Player(app.with_picks(App(number), Scene { number }.picks()))
  var widths_ms = List.filled(10, 20)
  for (station, phase, late, sight) in marks {
    widths_ms[2 * (station - 1) + Int(phase)] = player.look(sight).ms()
    player.mark(station, phase, player.onset(station, phase) + Int(late) / 4 * 20ms)
    expect_places_that_fit(player.screen.app, widths_ms)
  }

  fit = player.screen.app.fit
  _ = player.look(last)
  expect player.screen.app.fit == fit
}

// A pick at the start of the right column is within its width of its arrival, which is all that
// `doubt.truth_fits` needs.
test "six picks in the right columns never rule out the truth, at any zoom" (
  number: QuakeNumber,
  sights: [Sight; 3],
) {
  quake = Quake(number)
  var player = Player(App(number))
  for index, sight in sights {
    (station, column) = (index + 1, player.look(sight))
    for phase in Phase.all {
      player.mark(station, phase, player.onset(station, phase).round_down(column))
      expect doubt.is_plausible(player.screen.app.fit, quake.source.epicenter)
    }
  }
}

test "picks at both ends of the right columns leave the truth fitting, at any grade" {
  var player = Player(App(7809))
  _ = player.press("1" + right.repeat(7) + "p" + right.repeat(4) + "s")
  _ = player.press("2" + end + left.repeat(37) + "p" + right + "s")
  _ = player.press("3" + home + right.repeat(8) + "p" + right.repeat(5) + "s")
  times = player.screen.app.picks.map(pick => pick.sample * 20ms)
  expect times == [14.00s, 22.00s, 5.98s, 7.98s, 16.00s, 26.00s]

  wanted = ["UNSURE: FAR PLACES FIT TOO", "up to 44 km", "? 44 km E, 74 km N", "origin 3.73 s"]
  truth = Place { east: 28, north: 66 }
  player.sees(wanted)
  expect Quake(7809).source.epicenter == truth and player.shot("").has_block_at(truth)

  for at, time in times {
    player.move_to(time)
    _ = player.press("{at / 2 + 1}gg")
  }

  expect player.press("").text().count("○") == 6
  player.sees(wanted)
  expect player.shot("").has_block_at(truth)
}

test "picks at both ends of the right one-second columns leave the truth fitting" {
  var player = Player(App(6884))
  player.sees_after("+", ["1.00 s a column"])
  player.mark_pairs([(25.00s, 39.98s), (18.00s, 27.98s), (29.00s, 46.98s)])
  player.sees(["UNSURE: FAR PLACES FIT TOO", "up to 16 km", "? 111 km E, 165 km N"])

  truth = Place { east: 109, north: 150 }
  expect Quake(6884).source.epicenter == truth and player.shot("").has_block_at(truth)
}
