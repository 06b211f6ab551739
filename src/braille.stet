// Braille characters, which divide a cell into dots that are about as wide as they're tall.

pub const dots_per_column = 2
pub const dots_per_row = 4

// The bits of a character's left and right dots, from the top down.
pub const dot_bits: [[u8; dots_per_row]; dots_per_column] = [
  [0x01, 0x02, 0x04, 0x40],
  [0x08, 0x10, 0x20, 0x80],
]

const blank = 0x2800

// A cell with no dots is none.
pub fn glyph(bits: u8) -> Char? {
  if bits == 0 { none } else { Char.of(blank + u32(bits)) }
}
