// Turns the sites' profiles into possible savings, and ranks them.
import ./offsets { Span }
import ./records { Records }
import ./profile { Profile, Segment, Use }
import ./site { Site }
import ./sizes { Bytes }

// The two ways in which a byte can do no work.
pub type Waste = untouched | unread

fn waste_of(use: Use) -> Waste? {
  match use {
    :untouched => :untouched
    :copied | :written => :unread
    :loaded => none
  }
}

// The report lists this many spans, fields or names in one line, and counts the rest. A site can
// have millions of wasted spans, so only those that are listed are kept.
pub const max_listed = 4

pub type Advice =
  | shrink(size: Int)
  | fit_each_block
  | drop_untouched_blocks(count: Int)
  | drop_write_only_blocks(count: Int)
  | drop_fields(Waste, fields: List<Span>, stride: Size, array: Span)
  | drop_bytes(Waste, first: List<Span>, count: Int)

// `site` is an index into the sites that were ranked.
pub data Saving { site: Size, advice: Advice, bytes: Bytes }

pub type Measure = peak | total

// A byte that was read is never waste, and one that had any use isn't untouched.
pub spec fn is_wasted(use: Use, waste: Waste) -> Bool {
  use is not :loaded and (waste is :unread or use is :untouched)
}

spec fn is_all_wasted(span: Span, profile: Profile, waste: Waste) -> Bool {
  every at in span.from..span.to { is_wasted(profile.use_at(at), waste) }
}

// A suggested size is really smaller, and still has room for the greatest need, which isn't 0. The
// bytes and fields that are called waste are so in the site's profile, in every record.
pub spec fn is_safe(advice: Advice, site: Site) -> Bool {
  match advice {
    :shrink(size) => 0 < site.need <= size < site.sizes.largest
    :drop_bytes(waste, spans, _) => every span in spans { is_all_wasted(span, site.profile, waste) }
    :drop_fields(waste, fields, stride, array) => stride > 0 and every field in fields {
      every at in array.from..array.to {
        if field.has((at - array.from) % stride) { is_wasted(site.profile.use_at(at), waste) }
      }
    }
    :fit_each_block | :drop_untouched_blocks(_) | :drop_write_only_blocks(_) => true
  }
}

// True unless the advice lists bytes or fields at this offset or beyond, or has the tail begin
// anywhere else.
spec fn stops_at(advice: Advice, offset: Int) -> Bool {
  match advice {
    :drop_bytes(_, spans, _) => every span in spans { span.to <= offset }
    :drop_fields(_, _, _, array) => array.to <= offset
    :shrink(size) => size == offset
    else => true
  }
}

// No finding about bytes or fields goes on into its site's unused tail.
pub spec fn stop_at_tails(savings: [Saving]) -> Bool {
  every tail in savings {
    every other in savings {
      if other.site == tail.site and tail.advice is :shrink(size) { stops_at(other.advice, size) }
    }
  }
}

// A build that tries a size that's suggested for the site can't fail on it.
pub proof fn suggested_size_fits_all(site: Site, size: Size) {
  require is_safe(:shrink(size), site), site.tried_size() == size
  claim site.trial is some(trial) and trial.misses() == 0 and not site.has_miss()
}

// Returns the largest saving first. Ties go by the other measure, and then by the order of the
// sites.
pub fn ranked(sites: [Site], measure: Measure) -> List<Saving> {
  claim every saving in result {
    saving.site < sites.size and is_safe(saving.advice, sites[saving.site])
  }

  claim stop_at_tails(result)

  var savings = List<Saving>()
  for number, site in sites { savings.append(of_site(site, number)) }
  savings.sorted_by(saving => {
    (at_peak, in_total) = (saving.bytes.at_peak, saving.bytes.in_total)
    match measure {
      :peak => (-at_peak, -in_total)
      :total => (-in_total, -at_peak)
    }
  })
}

fn of_site(site: Site, number: Size) -> List<Saving> {
  claim every saving in result { saving.site == number and is_safe(saving.advice, site) }
  claim stop_at_tails(result)

  // An array can go on through records that were only cleared.
  array = records.find(site.profile, site.sizes.largest)?.before(site.need, site.profile)
  var found = List<(Advice, Bytes)>()
  if smaller_size(site, array) is some(size) {
    found.push((:shrink(size), site.sizes.bytes_from(size)))
  }

  if site.uneven_tails() is some(bytes) { found.push((:fit_each_block, bytes)) }
  found.push(
    (:drop_untouched_blocks(site.blocks_with(:untouched)), site.bytes_of_blocks_with(:untouched))
  )
  found.push(
    (:drop_write_only_blocks(site.blocks_with(:written)), site.bytes_of_blocks_with(:written))
  )

  // If every block that was touched is write-only, listing their unread bytes would add nothing.
  is_write_only = site.blocks_with(:loaded) == 0 and site.blocks_with(:copied) == 0
  for waste in Waste.all {
    invariant every entry in found {
      is_safe(entry.0, site) and stops_at(entry.0, needed_size(site, array))
    }

    if waste is :unread and is_write_only { continue }
    if array is some(repeated) { found.push(wasted_fields(site, repeated, waste)) }
    found.push(wasted_bytes(site, array, waste))
  }

  found.retain(((_, bytes)) => bytes.in_total > 0)
  found.map(((advice, bytes)) => Saving { site: number, advice, bytes })
}

// Returns the least size that has all the room that the site's blocks need, and doesn't cut a
// record in two. The unused tail begins there.
fn needed_size(site: Site, array: Records?) -> Int { max(site.need, array?.span().to else 0) }

// Returns that size, unless it's 0 or no smaller than the largest block.
fn smaller_size(site: Site, array: Records?) -> Int? {
  claim if result is some(size) { site.need <= size < site.sizes.largest }
  claim if array is none and 0 < site.need < site.sizes.largest { result == site.need }

  size = needed_size(site, array)
  if 0 < size < site.sizes.largest { size } else { none }
}

fn wasted_fields(site: Site, array: Records, waste: Waste) -> (Advice, Bytes) {
  proved require records.covers(array.fields, site.profile, array.span(), array.stride)
  claim is_safe(result.0, site)

  fields = spans_of(array.fields, waste)
  bytes = site.sizes.bytes_counted(span => array.bytes_in(span, fields))
  (:drop_fields(waste, fields, array.stride, array.span()), bytes)
}

// Finds the waste that's neither in a wasted field nor in the unused tail.
fn wasted_bytes(site: Site, array: Records?, waste: Waste) -> (Advice, Bytes) {
  claim is_safe(result.0, site) and stops_at(result.0, needed_size(site, array))

  fields = array?.fields.filter(field => field.use != :loaded).map(field => field.span) else []
  end: Size = min(needed_size(site, array), site.profile.end)
  var first = List<Span>(), count = 0
  each_wasted(site.profile, Span { from: 0, to: end }, waste, span => {
    if others_in(span, array, fields) == 0 { return }
    if count < max_listed { first.push(span) }
    count += 1
  })

  if count == 0 { return (:drop_bytes(waste, first, count), Bytes {}) }
  bytes = site.sizes.bytes_counted(within => {
    var others = 0
    before_tail = Span { ..within, to: min(within.to, end) }
    each_wasted(site.profile, before_tail, waste, span => others += others_in(span, array, fields))
    others
  })

  (:drop_bytes(waste, first, count), bytes)
}

// Visits each whole span of this waste that's within a span.
fn each_wasted(profile: Profile, within: Span, waste: Waste, visit: fn(Span)) {
  var wasted = Span { from: within.from, to: within.from }
  for segment in profile.segments(within.from, within.to) {
    invariant identical(_rest.profile, profile) and wasted.to == _rest.from
    invariant is_all_wasted(wasted, profile, waste)

    if waste_of(segment.use) == waste {
      wasted.to = segment.span.to
      continue
    }

    if wasted.size() > 0 { visit(wasted) }
    wasted = Span { from: segment.span.to, to: segment.span.to }
  }

  if wasted.size() > 0 { visit(wasted) }
}

// Returns how many of the span's offsets aren't in one of these fields of a record.
fn others_in(span: Span, array: Records?, fields: [Span]) -> Int {
  span.size() - (array?.bytes_in(span, fields) else 0)
}

// Segments that touch are joined.
fn spans_of(profile: [Segment], waste: Waste) -> List<Span> {
  claim every span in result {
    every at in span.from..span.to {
      any segment in profile { segment.span.has(at) and is_wasted(segment.use, waste) }
    }
  }

  var spans = List<Span>()
  for segment in profile {
    if waste_of(segment.use) == waste { offsets.push_joined(edit spans, segment.span) }
  }

  spans
}
