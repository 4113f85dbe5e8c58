// An address or a size that's close to a multiple of some power of two.
data Amount { units: Units, scale: Scale, nudge: Nudge }
type Units = Int where 0 <= it <= 5
type Nudge = Int where -2 <= it <= 2

table Scale | bytes: Int {
  byte      | 1
  granule   | 16
  line      | 256
  page      | 4096
  megabyte  | 1 << 20
  terabyte  | 1 << 40
}

fn Amount.bytes(self) -> Size { max(@units * @scale.bytes + @nudge, 0) }

type Step = add(start: Amount, size: Amount) | remove(u8) | search(first: Amount, more: Amount)

fn plain_first_within(blocks: [Placed], first: u64, last: u64) -> Placed? {
  blocks
    .filter(block => {
      block.region.start <= last and (block.region.start >= first or block.region.end() > first)
    })
    .min_by(block => block.region.start)
}

test "lookups agree with a search of every block" (steps: List<Step>, is_high: Bool) {
  base: u64 = if is_high { 0xffff_0000_0000_0000 } else { 0 }
  var live = LiveBlocks.new(), blocks = List<Placed>(), probes = List<u64>()
  for slot, step in steps {
    match step {
      :add(offset, length) => {
        start = base + u64(offset.bytes())
        block = Placed { region: Region { start, size: length.bytes() }, slot }
        last = start + u64(max(length.bytes() - 1, 0))
        in_the_way = plain_first_within(blocks, start, last)
        expect live.add(block) == in_the_way
        if in_the_way is none { blocks.push(block) }
        probes.extend([start.saturating_sub(1), start, start + (last - start) / 2, last, last + 1])
      }
      :remove(pick) => if not blocks.is_empty() {
        live.remove(blocks.remove(Int(pick) % blocks.size))
      }
      :search(offset, more) => {
        first = base + u64(offset.bytes())
        last = first + u64(more.bytes())
        expect live.first_within(first, last) == plain_first_within(blocks, first, last)
      }
    }

    for address in probes.last_items(40) {
      expect live.find(address) == plain_first_within(blocks, address, address)
    }
  }

  expect live.all().sorted_by(block => block.slot) == blocks
}

test "an empty block can have the highest address" {
  var live = LiveBlocks.new()
  block = Placed { region: Region { start: u64.max_value(), size: 0 }, slot: 0 }
  expect live.add(block) is none
  expect live.find(u64.max_value()) == block
  expect live.add(block) == block
}
