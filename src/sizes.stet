// How many bytes a site allocated, in blocks of which sizes, both over the whole trace and at the
// moment when the most of its bytes were live.
import ./offsets { Span }

// A number of bytes, by each of the two measures.
pub data Bytes { at_peak: i128 = 0, in_total: i128 = 0 }

pub fn Bytes.add(edit self, more: Bytes) {
  @at_peak += more.at_peak
  @in_total += more.in_total
}

// Counts the times that a site's live bytes have reached a new high, and so names the latest.
pub type Peak = Int

// A value that remembers what it was at the site's latest peak. It catches up when it's next set,
// so that a new peak doesn't have to visit every value.
pub type Gauge<T: Plain> { pub readonly now: T, remembered: T, peak: Peak }

pub fn Gauge.new<T: Plain>(value: T, peak: Peak) -> Gauge<T> {
  Gauge { now: value, remembered: value, peak }
}

pub fn Gauge.at(self, peak: Peak) -> T {
  if peak == @peak { @remembered } else { @now }
}

pub fn Gauge.set(edit self, value: T, peak: Peak) {
  // A change is never seen at a peak that came before it, and always at one that comes after.
  claim identical(@at(peak), (old self).at(peak))
  claim every later: Peak {
    if later > peak { identical(@at(later), value) }
  }

  @remembered = @at(peak)
  @peak = peak
  @now = value
}

data Tally { blocks: Int = 0, bytes: i128 = 0 }

fn Tally.plus(self, blocks: Int, size: Size) -> Tally {
  Tally { blocks: @blocks + blocks, bytes: @bytes + blocks * size }
}

fn Tally.bytes_from(self, offset: Size) -> i128 { max(@bytes - i128(@blocks) * offset, 0) }

// The blocks whose sizes are within about 3% of each other. A count for each size would take memory
// that grows with the trace.
type SizeClass { smallest: Size, live: Gauge<Tally>, total: Tally = Tally {} }

fn SizeClass.new(size: Size, peak: Peak) -> SizeClass {
  SizeClass { smallest: size, live: Gauge.new(Tally {}, peak) }
}

// Each size below 64 has its own class, and above that there are 32 between powers of two.
fn class_of(size: Size) -> Int {
  dropped_bits = max(u64(size).bit_width() - 6, 0)
  32 * dropped_bits + (size >> dropped_bits)
}

pub type Sizes {
  pub readonly smallest: Size = 1 << 56,
  pub readonly largest: Size = 0,
  pub readonly allocated: Bytes = Bytes {},
  pub readonly peak: Peak = 0,
  live_bytes: i128 = 0,
  classes: Map<Int, SizeClass> = Map(),
}

pub fn Sizes.new() -> Sizes { Sizes {} }

pub fn Sizes.allocate(edit self, size: Size) {
  edit class = @classes.get_or_insert(class_of(size), SizeClass.new(size, @peak))
  class.smallest = min(class.smallest, size)
  class.total = class.total.plus(1, size)
  class.live.set(class.live.now.plus(1, size), @peak)
  @smallest = min(@smallest, size)
  @largest = max(@largest, size)
  @allocated.in_total += size
  @live_bytes += size
  if @live_bytes > @allocated.at_peak {
    @allocated.at_peak = @live_bytes
    @peak += 1
  }
}

pub fn Sizes.free(edit self, size: Size) {
  edit class = @classes.get(class_of(size)) else panic("a block is allocated before it's freed")
  class.live.set(class.live.now.plus(-1, size), @peak)
  @live_bytes -= size
}

// Adds the blocks of a later run, and returns true if the peak is now that run's.
pub fn Sizes.add_run(edit self, later: Sizes) -> Bool {
  require @live_bytes == 0, later.live_bytes == 0
  claim result == (later.allocated.at_peak > old @allocated.at_peak)
  claim @allocated.at_peak == max(old @allocated.at_peak, later.allocated.at_peak)
  claim @allocated.in_total == old @allocated.in_total + later.allocated.in_total

  is_higher = later.allocated.at_peak > @allocated.at_peak
  if is_higher {
    @allocated.at_peak = later.allocated.at_peak
    @peak += 1
  }

  for number, more in later.classes {
    edit class = @classes.get_or_insert(number, SizeClass.new(more.smallest, @peak))
    class.smallest = min(class.smallest, more.smallest)
    class.total.blocks += more.total.blocks
    class.total.bytes += more.total.bytes
    if is_higher {
      class.live = Gauge { now: Tally {}, remembered: more.live.at(later.peak), peak: @peak }
    }
  }

  @smallest = min(@smallest, later.smallest)
  @largest = max(@largest, later.largest)
  @allocated.in_total += later.allocated.in_total
  is_higher
}

// Returns how many of the blocks' bytes lie at `offset` or beyond. It counts too few, and never too
// many, if one class has sizes on both sides of the offset.
pub fn Sizes.bytes_from(self, offset: Size) -> Bytes {
  var sum = Bytes {}
  for _, class in @classes {
    sum.at_peak += class.live.at(@peak).bytes_from(offset)
    sum.in_total += class.total.bytes_from(offset)
  }

  sum
}

// Returns how many of the blocks' bytes are at offsets that count. `counted_in` says how many of a
// span's do, and is asked about each offset once. Each block is taken to be the smallest of its
// class.
pub fn Sizes.bytes_counted(self, counted_in: fn(Span) -> Int) -> Bytes {
  var sum = Bytes {}, size: Size = 0, counted = 0
  for class in @classes.values().sorted_by(class => class.smallest) {
    counted += counted_in(Span { from: size, to: class.smallest })
    size = class.smallest
    sum.at_peak += i128(class.live.at(@peak).blocks) * counted
    sum.in_total += i128(class.total.blocks) * counted
  }

  sum
}
