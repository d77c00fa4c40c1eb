// A part of a whole. It's kept as two counts, so that comparing it involves no rounding.

pub data Share { part: Int, of: Int }

pub const half = Share { part: 1, of: 2 }

// Nothing of nothing is at least any share, and over none.
pub fn Share.is_at_least(self, other: Share) -> Bool { @part * other.of >= other.part * @of }

pub fn Share.is_over(self, other: Share) -> Bool { @part * other.of > other.part * @of }
