// The trace format, which has one event on each line. README.md describes it.
must not panic

// Consecutive addresses, which never wrap around the top of the address space.
pub data Region { start: u64, size: Size } where u64(size) <= u64.max_value() - start

pub fn Region.end(self) -> u64 { @start + u64(@size) }

pub spec fn Region.has(self, address: Int) -> Bool { @start <= address < @start + @size }

// A line in one of the traces, which are numbered from 0 in the order that they were given.
pub data Position { trace: Size = 0, line: Int = 0 }

pub type Event =
  | alloc(block: Region, site: [u8])
  | realloc(from: u64, to: Region)
  | free(address: u64)
  | load(Region)
  | store(Region)
  | clear(Region)
  | transfer(to: Region, from: Region)

pub table Malformed | message: Str {
  unknown_event     | "expected alloc, realloc, free, read, write, zero or copy"
  bad_address       | "expected an address of up to 64 bits, in decimal or after 0x"
  bad_size          | "expected a size from 0 to 2^56, in decimal or after 0x"
  wraps             | "these bytes reach the top of the address space"
  no_site           | "expected the name of a call site"
  extra_field       | "expected the end of the line"
}

const blank = ascii_set(" \t")

pub data Fields { rest: [u8] }

pub fn Fields.past_blanks(self) -> [u8] { @rest[@rest.skip(0, blank)..] }

// Returns the next field, which is empty at the end of the line.
pub fn Fields.next(edit self) -> [u8] {
  from_field = @past_blanks()
  size = from_field.find_in_or_end(blank)
  @rest = from_field[size..]
  from_field[..size]
}

fn parse_number(field: [u8]) -> u64? {
  if field.strip_prefix("0x") is some(digits) { return digits.parse_digits_u64(16) }
  field.parse_digits_u64(10)
}

pub fn parse_size(field: [u8]) -> Size? { Size.of(try parse_number(field)) }

fn Fields.address(edit self) -> u64 { parse_number(@next()) else fail Malformed.bad_address }

fn Fields.length(edit self) -> Size { parse_size(@next()) else fail Malformed.bad_size }

fn Fields.region(edit self) -> Region {
  start = @address()
  region_at(start, @length())
}

fn region_at(start: u64, size: Size) -> Region {
  if u64(size) > u64.max_value() - start { fail Malformed.wraps }
  Region { start, size }
}

// Returns none for a blank line or a comment.
pub fn parse(line: [u8]) -> Event? {
  var fields = Fields { rest: line }
  verb = fields.next()
  if verb.is_empty() or verb[0] == '#' { return none }

  event: Event = match verb {
    "read" => :load(fields.region())
    // With an arm for each, every trace took about 5% longer.
    "write" | "zero" => {
      bytes = fields.region()
      if verb == "zero" { :clear(bytes) } else { :store(bytes) }
    }
    "free" => :free(fields.address())
    "realloc" => :realloc(fields.address(), fields.region())
    "copy" => {
      to = fields.address()
      from = fields.region()
      :transfer(region_at(to, from.size), from)
    }
    "alloc" => {
      block = fields.region()
      site = fields.rest.trim_chars(blank)
      if site.is_empty() { fail Malformed.no_site }
      return :alloc(block, site)
    }
    else => fail Malformed.unknown_event
  }

  if not fields.next().is_empty() { fail Malformed.extra_field }
  event
}
