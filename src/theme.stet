// The colors. The screen paints its own dark background, so they read the same on any terminal.
// Nothing is told by color alone.
import extra/tui { Color, Frame, Style }
import ./earth { Phase }
import ./locate { Grade }

pub const paper: Color = :numbered(233)

pub const predicted: Color = :numbered(183)
pub const predicted_tint: Color = :numbered(53)
pub const truth: Color = :numbered(47)
pub const truth_tint: Color = :numbered(22)
pub const cursor_tint: Color = :numbered(240)
pub const plausible: Color = :numbered(229)
pub const trusted: Color = :numbered(114)
pub const doubtful: Color = :numbered(208)
pub const estimate: Color = :numbered(203)

pub const truth_glyph = "★"
pub const coarse_glyph = "~"
pub const aside_glyph = "×"

pub const plain = ink(:numbered(252))
pub const muted = ink(:numbered(245))
pub const faint = ink(:numbered(239))
pub const bright = Style { ..ink(:numbered(231)), bold: true }

pub table grade_glyph(grade: Grade) -> Str {
  :good => "●"
  :fair => "◐"
  :poor => "○"
}

pub table phase_color(phase: Phase) -> Color {
  :p => :numbered(81)
  :s => :numbered(215)
}

// A dark shade of each, to go behind a trace.
pub table phase_tint(phase: Phase) -> Color {
  :p => :numbered(25)
  :s => :numbered(130)
}

pub fn ink(color: Color) -> Style { Style { color, background: paper } }

// Dark text in a solid block, which stays solid on a terminal with no color.
pub fn badge(color: Color) -> Style { Style { ..ink(color), bold: true, reverse: true } }

pub fn blank(size: (Size, Size)) -> Frame {
  var frame = Frame.new(size)
  spaces = " ".repeat(frame.columns)
  for row in 0..frame.rows { frame.put(0, row, spaces, plain) }
  frame
}
