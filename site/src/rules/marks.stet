// The sizes of handles and labels, in marks. A mark is a millimeter on a given board, and
// frame.stet says what it is on hers.

pub const handle_radius = 0.34

pub const label_height = 1.05
pub const letter_width = 0.52

// At each end of a label's text.
pub const label_padding = 0.2
