// How many bytes are live over all the sites, and the most that ever were.

// A number of bytes, with blocks as large as the trace says, and with the sizes that are tried.
pub data HeapBytes { actual: i128 = 0, tried: i128 = 0 }

// The two figures are compared apart, as they may peak at different moments.
pub fn HeapBytes.at_least(self, other: HeapBytes) -> HeapBytes {
  HeapBytes { actual: max(@actual, other.actual), tried: max(@tried, other.tried) }
}

pub type Footprint { live: HeapBytes = HeapBytes {}, pub readonly peak: HeapBytes = HeapBytes {} }

pub fn Footprint.new() -> Footprint { Footprint {} }

// Changes a block's size in one step, so that its old and new sizes never count together. A block
// that isn't live has a size of 0.
pub fn Footprint.resize(edit self, from: Size, to: Size, tried_size: Size?) {
  @live.actual += to - from
  @live.tried += if tried_size is some(size) { min(to, size) - min(from, size) } else { to - from }
  @peak = @peak.at_least(@live)
}
