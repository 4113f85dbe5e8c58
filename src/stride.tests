import random
import ./samples { drawn, sparse_table }

fn stride_of(picture: Str) -> Size? { guess(drawn(picture), picture.size)?.stride }

test "an array's stride is found, with or without a header" {
  record = each(
    "r.",
    "rrw",
    "rrrr........",
    "....rrrr....wwww........",
    "rrrr....rrrr....................",
    "rr" + "w".repeat(1001),
  )
  count = each(4, 10, 300)
  expect stride_of(each("", "rrrrrrrrwwww") + record.repeat(count)) == record.size
}

test "a record with an array inside is told from that array, given enough records" {
  expect stride_of(("r.".repeat(20) + "ww").repeat(300)) == 42
}

test "the stride of a table is found even if few of its records are used" {
  record = each("rrrrrrrr................", "rrrrrrrr........rrrrwwww" + ".".repeat(40))
  expect stride_of(sparse_table(record, 3000, each(2, 10, 50, 90), each(1, 2, 3))) == record.size
}

test "fields that are read in only some records don't hide the stride" {
  var rng = random.new(7), picture = ""
  for _ in 0..500 {
    for field in ["rrrr", "wwww", "rrrrrrrr", "wwwwwwww"] {
      picture.add(if rng.below(3) == 0 { field } else { "w".repeat(field.size) })
    }
  }

  expect stride_of(picture) == 24
}

// Fields may lie anywhere, may have several uses, may be aligned, or may be evenly spaced.
type Layout = packed | mixed | aligned | even

// Draws a record as a list of fields, each of which ends with its gap.
fn fields_of(layout: Layout, count: Int) -> List<Text> {
  var rng = random.new(u32(count))
  var fields = List.filled_by(count, _ => match layout {
    :packed => "r".repeat(1 + rng.below(8)) + ".".repeat(1 + rng.below(12))
    :mixed => ["rrrr", "wwww", "rrww"][rng.below(3)] + ".".repeat(4 + 4 * rng.below(2))
    :aligned => "rrrr" + ".".repeat(4 + 8 * rng.below(2))
    :even => "rrrr...."
  })

  // One longer gap keeps the record from being an array itself.
  fields[count - 1].add(".".repeat(40))
  fields
}

test "a record's stride is found however many fields it has, up to 128" {
  record = fields_of(each(Layout.all), each(1..129)).join("")
  expect stride_of(each("", "rrrrrrrrwwww") + record.repeat(60)) == record.size
}

test "a few wide records are enough, if their fields are uneven" {
  record = fields_of(each(Layout.packed, Layout.mixed), each(10, 33, 64, 100)).join("")
  expect stride_of(record.repeat(each(3, 4, 10))) == record.size
}

test "wide records are found even if some of them, or some of their fields, are unused" {
  fields = fields_of(each(Layout.packed, Layout.mixed, Layout.aligned), each(10, 33, 64, 100))
  record = fields.join("")
  expect stride_of(sparse_table(record, 300, each(30, 90), 1)) == record.size

  var rng = random.new(7), picture = ""
  for _ in 0..100 {
    for field in fields {
      picture.add(if rng.below(3) > 0 { field } else { ".".repeat(field.size) })
    }
  }

  expect stride_of(picture) == record.size
}

test "two arrays of small records aren't taken for one of wide records" {
  (first, second) = ("rr..ww..rrrr....w.r.", "rrrr..ww..r...ww....rr..w...")
  expect stride_of(first.repeat(each(200, 1000)) + second.repeat(each(50, 200, 3000))) == first.size
}

test "scattered accesses aren't taken for wide records" {
  for seed in 0..300 {
    var rng = random.new(u32(seed)), letters = List.filled(508, u8('.'))
    for _ in 0..50 + rng.below(100) {
      (at, letter) = (4 * rng.below(125), "rww".bytes[rng.below(3)])
      for step in 0..=rng.below([1, 2, 8][rng.below(3)]) { letters[at + step] = letter }
    }

    expect (stride_of(letters.utf8_lossy()) else 0) < min_wide_stride
  }
}

test "there's no stride without repeats" {
  expect stride_of(each("", "r", "rrrr....", "rr..rr..", "r..rr.....rrrw.......rrrrrww.")) is none
  var rng = random.new(each(1, 2, 3)), noise = ""
  for _ in 0..each(100, 5000) { noise.push("r.w".bytes[rng.below(3)]) }
  expect stride_of(noise) is none
}
