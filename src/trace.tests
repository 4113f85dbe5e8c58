fn at(start: u64, size: Size) -> Region { Region { start, size } }

test "each kind of event is read" {
  expect parse("alloc 0x10 32 main.c:7") == :alloc(at(16, 32), "main.c:7".bytes)
  expect parse("realloc 0x10 0xfF 0x40") == :realloc(16, at(255, 64))
  expect parse("free 16") == :free(16)
  expect parse("read 0x10 4") == :load(at(16, 4))
  expect parse("write 0x10 0") == :store(at(16, 0))
  expect parse("zero 0x10 4096") == :clear(at(16, 4096))
  expect parse("copy 0x20 0x10 8") == :transfer(at(32, 8), at(16, 8))
}

test "blanks and comments are skipped, and a site's name may hold both" {
  expect parse(each("", " \t", "# read 1 1", "  #")) is none
  expect parse(" read\t 1  2 ") == :load(at(1, 2))
  expect parse("alloc 1 2  grow < main #3 ") == :alloc(at(1, 2), "grow < main #3".bytes)
}

test "a malformed line is refused" {
  expect parse(each("peek 1 1", "READ 1 1", "read1 1", "reads 1 1")) fails :unknown_event
  expect parse(
    each("free", "free -1", "free +1", "free 0x", "free ff", "free 1x", "copy 1")
  ) fails :bad_address
  expect parse(
    each("read 1", "read 1 -1", "read 1 1.5", "copy 1 2", "alloc 1 site")
  ) fails :bad_size
  expect parse(each("alloc 1 2", "alloc 1 2  ")) fails :no_site
  expect parse(each("free 1 2", "read 1 2 # no", "realloc 1 2 3 site")) fails :extra_field
}

test "numbers are refused just past their limits" {
  expect parse(each("free 0xffffffffffffffff", "free 18446744073709551615"))
    == :free(u64.max_value())
  expect parse(each("free 0x10000000000000000", "free 18446744073709551616")) fails :bad_address
  expect parse("read 0 0x100000000000000") == :load(at(0, 1 << 56))
  expect parse("read 0 0x100000000000001") fails :bad_size
  expect parse("read 0xfffffffffffffffe 1") == :load(at(u64.max_value() - 1, 1))
  expect parse(each("read 0xfffffffffffffffe 2", "copy 0xfffffffffffffffe 0 2")) fails :wraps
}

test "a zero is refused as a write is" {
  expect parse(each("zero", "zero x 1")) fails :bad_address
  expect parse(each("zero 1", "zero 0 0x100000000000001")) fails :bad_size
  expect parse("zero 0xfffffffffffffffe 2") fails :wraps
  expect parse("zero 1 2 3") fails :extra_field
}

test "any number reads back, in either base" (address: u64) {
  expect parse("free {address}") == :free(address)
  expect parse("free 0x{address.hex(1)}") == :free(address)
}
