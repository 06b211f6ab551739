// The clock that all stations share. It starts with their records, at no fixed time before the
// quake.

pub const sample_ms = 20
pub const sample_count = 4000

// A position in a record. The cursor and the picks are kept as these, and never as columns.
pub type Sample = Int where 0 <= it < sample_count

// How many samples a column of the screen covers.
pub type Scale = Int where 1 <= it <= sample_count
