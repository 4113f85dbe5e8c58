import random
import ./samples { drawn, sparse_table }

fn stride_of(picture: Str) -> Size? { guess(drawn(picture), picture.size)?.stride }

test "an array's stride is found, with or without a header" {
  record = each(
    "r.",
    "rrw",
    "rrrr........",
    "....rrrr....wwww........",
    "rrrr....rrrr....................",
    "rr" + "w".repeat(1001),
  )
  count = each(4, 10, 300)
  expect stride_of(each("", "rrrrrrrrwwww") + record.repeat(count)) == record.size
}

test "a record with an array inside is told from that array, given enough records" {
  expect stride_of(("r.".repeat(20) + "ww").repeat(300)) == 42
}

test "the stride of a table is found even if few of its records are used" {
  record = each("rrrrrrrr................", "rrrrrrrr........rrrrwwww" + ".".repeat(40))
  expect stride_of(sparse_table(record, 3000, each(2, 10, 50, 90), each(1, 2, 3))) == record.size
}

test "fields that are read in only some records don't hide the stride" {
  var rng = random.new(7), picture = ""
  for _ in 0..500 {
    for field in ["rrrr", "wwww", "rrrrrrrr", "wwwwwwww"] {
      picture.add(if rng.below(3) == 0 { field } else { "w".repeat(field.size) })
    }
  }

  expect stride_of(picture) == 24
}

test "there's no stride without repeats" {
  expect stride_of(each("", "r", "rrrr....", "rr..rr..", "r..rr.....rrrw.......rrrrrww.")) is none
  var rng = random.new(each(1, 2, 3)), noise = ""
  for _ in 0..each(100, 5000) { noise.push("r.w".bytes[rng.below(3)]) }
  expect stride_of(noise) is none
}
