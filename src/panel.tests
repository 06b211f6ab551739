import ./earth { Place }
import ./perfect
import ./quake { Quake }
import ./scene { Scene, Shot, text_of }

// The lines below the map.
fn captions(shot: Shot) -> List<Text> {
  shot.panel()[shot.layout.map_rows + 2..].map(row => copy text_of(row).trim())
}

// Quake 8's first four stations stand in a line.
fn shot_with(verdict: Verdict) -> Shot {
  quake = Quake(8)
  var picks = perfect.picks(quake.source, quake.stations)
  match verdict {
    :too_few => picks.truncate(3)
    :conflicting => picks[0].sample += 250
    :ambiguous => picks.truncate(8)
    :at_edge => {
      source = Source { ..quake.source, epicenter: Place { east: 100, north: 199 } }
      picks = perfect.picks(source, quake.stations)
    }
    :located => {}
  }

  Scene { number: 8 }.shoot_with(picks)
}

test "each verdict has its own banner, and only LOCATED is green and marked with a plus" {
  (verdict, title, first_advice) = each(
    (Verdict.too_few, "UNSURE: TOO FEW PICKS", "Needs 4 picks from 3 stations."),
    (Verdict.conflicting, "UNSURE: PICKS DISAGREE", "They scatter by "),
    (Verdict.ambiguous, "UNSURE: FAR PLACES FIT TOO", "Places up to "),
    (Verdict.at_edge, "UNSURE: AT THE MAP'S EDGE", "A better fit may lie beyond"),
    (Verdict.located, "LOCATED", "Every place that fits is"),
  )
  (glyph, color) = if verdict is :located { ('+', 114) } else { ('?', 208) }

  shot = shot_with(verdict)
  panel = shot.panel()
  expect text_of(panel[0]).trim() == title
  expect panel[0].all(cell => cell.style.reverse and cell.style.color == :numbered(u8(color)))
  expect captions(shot)[0].starts_with(first_advice)
  expect captions(shot)[2].starts_with("{glyph} ")

  on_map = panel[1..=shot.layout.map_rows].flat_map(row => row.map(cell => cell.char))
  expect on_map.filter(char => char is '+' | '?') == [glyph]
}
