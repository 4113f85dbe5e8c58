// A usage profile, which is read as segments of offsets that had the same use.
import ./offsets { OffsetSet, Span, Stretch }

// What was done with a byte or a block, from the least to the most. Only the most counts.
pub table Use | label: Str {
  untouched   | "untouched"
  copied      | "copied out, never read"
  written     | "written, never read"
  loaded      | "read"
}

pub fn Use.at_least(self, other: Use) -> Use {
  if Int(self) >= Int(other) { self } else { other }
}

pub spec fn Use.is_at_most(self, other: Use) -> Bool { Int(self) <= Int(other) }

// The offsets that had each use, whatever other uses they had.
pub type Profile {
  pub readonly copied: OffsetSet = OffsetSet.new(),
  pub readonly written: OffsetSet = OffsetSet.new(),
  pub readonly loaded: OffsetSet = OffsetSet.new(),
  pub readonly end: Size = 0,  // Every offset from here on is untouched.
}
  claim every at: Size {
    if at >= @end { @use_at(at) is :untouched }
  }

pub spec fn Profile.use_at(self, at: Size) -> Use {
  if @loaded.has(at) { return :loaded }
  if @written.has(at) { return :written }
  if @copied.has(at) { :copied } else { :untouched }
}

pub fn Profile.new() -> Profile {
  claim every at: Size { result.use_at(at) is :untouched }

  Profile {}
}

pub fn Profile.add(edit self, use: Use, span: Span) {
  claim every at: Size {
    @use_at(at)
      == if span.has(at) { (old self).use_at(at).at_least(use) } else { (old self).use_at(at) }
  }

  match use {
    :untouched => return
    :copied => @copied.add(span)
    :written => @written.add(span)
    :loaded => @loaded.add(span)
  }

  @end = max(@end, span.to)
}

pub fn Profile.add_all(edit self, other: Profile) {
  claim every at: Size {
    @use_at(at) == (old self).use_at(at).at_least(other.use_at(at))
  }

  @copied.add_all(other.copied)
  @written.add_all(other.written)
  @loaded.add_all(other.loaded)
  @end = max(@end, other.end)
}

pub data Segment { span: Span, use: Use }

// Returns segments that cover these offsets in order, and give each the most of its uses. Neighbors
// always differ. They're made one at a time, as a list could take 200 bits for each offset.
pub fn Profile.segments(self, from: Size, to: Size) -> Segments {
  Segments { profile: self, from, to }
}

pub type Segments {
  pub readonly profile: read Profile,
  pub readonly from: Size,
  pub readonly to: Size,
  patch: Patch = Patch {},
}
  claim @from >= @patch.to or @patch.describes(@profile, @from)

pub Segments is Iterator {
  fn next(edit self) -> Segment? {
    claim identical(@profile, old @profile) and @to == old @to
    claim (result is none) == (old @from >= @to)
    claim if result is some(segment) {
      segment.span.from == old @from
        and segment.span.to == @from
        and old @from < @from <= @to
        and every at in segment.span.from..segment.span.to { @profile.use_at(at) == segment.use }
    }

    if @from >= @to { return none }
    if @from >= @patch.to { @patch = @profile.patch_at(@from) }
    (from, use) = (@from, @patch.use_at(@from))
    loop {
      invariant every at in from..@from { @profile.use_at(at) == use }

      @from = min(offsets.end_of_ones(@patch.with_use(use), @from, @patch.to), @to)
      if @from < @patch.to or @from == @to { break }
      @patch = @profile.patch_at(@from)
    }

    Segment { span: Span { from, to: @from }, use }
  }
}

// A stretch of each of a profile's sets, all of which hold until `to`.
data Patch { copied: u64 = 0, written: u64 = 0, loaded: u64 = 0, to: Int = 0 }

spec fn Patch.describes(self, profile: Profile, from: Size) -> Bool {
  (every use: Use { Stretch { word: @with_use(use), to: @to }.is_for(from) }) and every at: Size {
    if from <= at < @to { profile.use_at(at) == @use_at(at) }
  }
}

fn Profile.patch_at(self, offset: Size) -> Patch {
  claim result.describes(self, offset)

  copied = @copied.stretch_at(offset)
  written = @written.stretch_at(offset)
  loaded = @loaded.stretch_at(offset)
  Patch {
    copied: copied.word,
    written: written.word,
    loaded: loaded.word,
    to: min(copied.to, min(written.to, loaded.to)),
  }
}

fn Patch.use_at(self, offset: Size) -> Use {
  if offsets.has_bit(@loaded, offset) { return :loaded }
  if offsets.has_bit(@written, offset) { return :written }
  if offsets.has_bit(@copied, offset) { :copied } else { :untouched }
}

// Returns a bit for each offset whose most use is this one.
fn Patch.with_use(self, use: Use) -> u64 {
  claim every at: Size { offsets.has_bit(result, at) == (@use_at(at) == use) }

  match use {
    :loaded => @loaded
    :written => @written & ~@loaded
    :copied => @copied & ~(@written | @loaded)
    :untouched => ~(@copied | @written | @loaded)
  }
}
