// Fits ordered fields, such as the parts of an address, into a few short lines at the least cost.

pub module

// The space on a label. The width counts characters as a reader sees them, so a letter with its
// accents is one.
pub data Room { lines: Count, width: Count }

pub type Count = Int where it >= 0
