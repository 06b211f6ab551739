// The colors. The screen paints its own dark background, so they read the same on any terminal.
// Nothing is told by color alone.
import extra/tui { Color, Frame, Style }

pub const paper: Color = :numbered(233)

pub const plain = ink(:numbered(252))
pub const muted = ink(:numbered(245))
pub const faint = ink(:numbered(239))
pub const bright = Style { ..ink(:numbered(231)), bold: true }

pub fn ink(color: Color) -> Style { Style { color, background: paper } }

pub fn blank(size: (Size, Size)) -> Frame {
  var frame = Frame.new(size)
  spaces = " ".repeat(frame.columns)
  for row in 0..frame.rows { frame.put(0, row, spaces, plain) }
  frame
}
