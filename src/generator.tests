// Random traces to try the model on.
import random
import ./model { Model, ModelBlock }
import ./trace { Event, Region }

// Blocks start at only 24 addresses, `spacing` apart, so that addresses are often reused. A trace
// has ten steps, and up to `more_steps` more.
pub table Shape | largest: Int | spacing: Int | more_steps: Int {
  tiny          | 32           | 8            | 255
  medium        | 300          | 72           | 100
  arrays        | 400          | 128          | 50
  large         | 5000         | 1000         | 25
}

// One part of each record, and what's done with it.
data Field { offset: Int, size: Int, use: FieldUse }
type FieldUse = load | store | clear

// Reads are rare in some traces, or nothing would stay unread. Half of the traces clear nothing.
// In the others, an array's first field is read and its last two records are spare, so that it can
// go on into a cleared tail.
pub type Generator {
  steps: Int,
  rng: random.Rng,
  shape: Shape,
  base: i128,
  read_weight: Int,
  has_clears: Bool,
  site_count: Int,
  usual_size: Int,
  header: Int,
  stride: Int,
  fields: List<Field>,
}

const site_names: List<Text> = ["a", "b", "c", "d", "e", "f", "g", "h"]
const top: i128 = u64.max_value()

pub fn Generator.new(shape: Shape, seed: u32, length: u8) -> Generator {
  var rng = random.new(seed)

  // The addresses start at 0, lie on both sides of a power of two, or reach the very top.
  middle = 12 * shape.spacing
  bases: List<i128> = [0, (1 << 32) - middle, top / 2 + 1 - middle, top - 23 * shape.spacing]
  stride = 4 + rng.below(37)
  has_clears = rng.below(2) == 0
  Generator {
    steps: 10 + Int(length) * shape.more_steps / 255,
    shape,
    base: bases[rng.below(bases.size)],
    read_weight: rng.below(5),
    has_clears,
    site_count: 1 + rng.below(if shape is :tiny { 8 } else { 4 }),
    usual_size: shape.largest - 8 - rng.below(shape.largest / 4),
    header: 8 * rng.below(3),
    stride,
    fields: List.filled_by(1 + rng.below(3), index => {
      offset = rng.below(stride)
      use = FieldUse.all[rng.below(if not has_clears { 2 } else if index == 0 { 1 } else { 3 })]
      Field { offset, size: 1 + rng.below(min(stride - offset, 8)), use }
    }),
    rng,
  }
}

// An event, and whether the model refused it.
pub data Attempt { event: Event, is_refused: Bool }

// Makes up a whole run, and applies it to the model.
pub fn Generator.run(edit self, edit model: Model) -> List<Attempt> {
  from constants

  var attempts = List<Attempt>()
  for _ in 0..@steps {
    for event in @step(model) {
      attempts.push(Attempt { event, is_refused: not model.apply(event) })
    }
  }

  model.end_run()
  attempts
}

// Returns events that suit the model's live blocks more often than not.
fn Generator.step(edit self, model: Model) -> List<Event> {
  from constants

  live = model.blocks.filter(block => block.is_live)
  if @shape is :arrays and @rng.below(2) == 0 and @rng.choice(live) is some(block) {
    return @sweep(block)
  }

  anywhere = region(@base + @shape.spacing * @rng.below(24), @block_size())
  (target, source) = (@part_of(live), @part_of(live))
  start = if @rng.below(8) == 0 { target.start } else { u64(@rng.choice(live)?.start else 0) }
  event: Event = match @rng.below(20 + @read_weight) {
    0..=4 => :alloc(anywhere, site_names[@rng.below(@site_count)].bytes)
    5 => :free(start)
    // Null pointers and sizes of 0 come both together and apart.
    6 => :realloc(
      start,
      [region(0, 0), region(0, 0), region(0, 1), region(start, 0)][@rng.below(4)],
    )
    7 => :realloc(if @rng.below(4) == 0 { 0 } else { start }, anywhere)
    8 => :realloc(start, region(start, anywhere.size))
    9..=11 => :store(target)
    12..=19 => {
      size = min(target.size, source.size)
      :transfer(Region { ..target, size }, Region { ..source, size })
    }
    else => :load(target)
  }

  if not @has_clears or @rng.below(2) == 0 { return [event] }
  match event {
    :alloc(block, _) | :realloc(_, block) => [event, :clear(block)]
    :store(bytes) => [
      :clear(if @rng.choice(live) is some(block) { @near(block, bytes) } else { bytes }),
    ]
    else => [event]
  }
}

// Returns a region that's easily taken for the whole block, or half the time the other one. It has
// a size that the block has had, and either end may be off by one.
fn Generator.near(edit self, block: ModelBlock, other: Region) -> Region {
  if @shape is :arrays or @rng.below(2) == 0 { return other }
  size = block.sizes[@rng.below(block.sizes.size)]
  region(max(block.start + @rng.below(3) - 1, 0), max(size + @rng.below(3) - 1, 0))
}

// A region is cut short at the top of the address space.
fn region(start: i128, size: Int) -> Region {
  Region { start: u64(min(start, top)), size: Int(min(i128(size), max(top - start, 0))) }
}

// Many of the larger sizes are so close together that they share a class.
fn Generator.block_size(edit self) -> Int {
  if @shape is not :tiny and @rng.below(2) == 0 { return @usual_size + @rng.below(9) }
  @rng.below(@shape.largest + 1)
}

fn Generator.part_of(edit self, live: [ModelBlock]) -> Region {
  if live.is_empty() or @rng.below(if @shape is :arrays { 40 } else { 12 }) == 0 {
    return region(@base + @rng.below(25 * @shape.spacing), @rng.below(@shape.largest * 3 / 2 + 2))
  }

  block = live[@rng.below(live.size)]
  if @shape is :arrays and @records_in(block) > 0 {
    return @field_at(block, @rng.below(@records_in(block)), @fields[@rng.below(@fields.size)])
  }

  offset = @rng.below(block.size / 2 + 1)
  region(block.start + offset, @rng.below(block.size - offset + 1))
}

fn Generator.records_in(self, block: ModelBlock) -> Int {
  max((block.size - @header) / @stride - if @has_clears { 2 } else { 0 }, 0)
}

fn Generator.field_at(self, block: ModelBlock, record: Int, field: Field) -> Region {
  region(block.start + @header + record * @stride + field.offset, field.size)
}

// Reads a block's header, and uses the fields of most of its first few records. Sometimes it only
// clears them, and may go on to later records. Sometimes it clears the whole block first.
fn Generator.sweep(edit self, block: ModelBlock) -> List<Event> {
  from constants

  var events: List<Event> = [:load(region(block.start, min(@header, block.size)))]
  if @has_clears and @rng.below(2) == 0 {
    events.insert(0, :clear(region(block.start, block.size)))
  }

  only_clears = @has_clears and @rng.below(4) == 0
  for record in 0..min(@records_in(block), 3 + @rng.below(if only_clears { 24 } else { 12 })) {
    if @rng.below(10) == 0 { continue }
    for field in @fields {
      bytes = @field_at(block, record, field)
      events.push(match if only_clears { FieldUse.clear } else { field.use } {
        :load => :load(bytes)
        :store => :store(bytes)
        :clear => :clear(bytes)
      })
    }
  }

  events
}
