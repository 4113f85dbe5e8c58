import random
import ./model { most }
import ./profile { Use }
import ./samples { drawn }

fn records_of(start: Size, count: Size, record: Str) -> Records {
  Records {
    start,
    stride: record.size,
    count,
    fields: drawn(record).segments(0, record.size).list(),
  }
}

fn find_in(picture: Str) -> Records? { find(drawn(picture), picture.size) }

test "an array starts at its block's start, wherever its used fields are" {
  record = each("rrrr........", "....rrrr....", "rrrr....rrrr", "wwwwrrrrcccc")
  expect find_in(record.repeat(10)) == records_of(0, 10, record)
}

test "a header, a trailer and an unused tail aren't taken for records" {
  record = "rrrrrrrr........wwww...."
  picture = each("rrrrrrrrrrrrrrrr", "rrrrrrrrrrrr....")
    + record.repeat(10)
    + each("", ".".repeat(100), "r".repeat(12))
  expect find_in(picture) == records_of(16, 10, record)
}

test "a field that's used in just one record isn't called unused" {
  picture = "rrrr........".repeat(50) + "rrrr....ww.." + "rrrr........".repeat(50)
  expect find_in(picture) == records_of(0, 101, "rrrr....ww..")
}

test "elements that are all used alike have no fields to tell apart" {
  var rng = random.new(1), picture = ""
  for _ in 0..500 {
    picture.add(if rng.below(2) == 0 { "rrrrrrrr" } else { "........" })
  }

  expect find_in(picture) is none
}

test "the records before an offset have their own fields" {
  picture = "rrrr" + "rr..".repeat(3) + "wwww".repeat(2)
  whole = records_of(4, 5, "rrww")
  expect whole.before(each(21, 24, 99), drawn(picture)) == whole
  expect whole.before(each(17, 20), drawn(picture)) == records_of(4, 4, "rrww")
  expect whole.before(each(13, 16), drawn(picture)) == records_of(4, 3, "rr..")
  expect whole.before(5, drawn(picture)) == records_of(4, 1, "rr..")
  expect whole.before(each(0, 4), drawn(picture)) is none
}

test "records that would have too many fields keep those of the whole array" {
  record = "r" + "w".repeat(2000)
  profile = drawn("r" + "w.".repeat(1000) + "w".repeat(2001))
  expect records_of(0, 2, record).before(2000, profile) == records_of(0, 1, record)
}

type Count = Int where 0 <= it <= 40

fn letters(uses: [Use]) -> Text { uses.map(use => ".cwr"[Int(use)..Int(use) + 1]).join("") }

test "each field has the most use that it had in any record" (
  header: List<Use>,
  record: List<Use>,
  count: Count,
  trailer: List<Use>,
  damage: List<(u16, Use)>,
) {
  var uses = header + record.repeat(count) + trailer
  if uses.is_empty() { return }
  for (at, use) in damage.first_items(3) { uses[Int(at) % uses.size] = use }
  records = find_in(letters(uses)) else return
  expect records.count >= 2 and records.span().to <= uses.size
  expect records.fields.flat_map(field => List.filled(field.span.size(), field.use))
    == List.filled_by(records.stride, offset => {
      most(List.filled_by(records.count, n => uses[records.start + n * records.stride + offset]))
    })
}
