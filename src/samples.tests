// Builds profiles for tests.
import random
import ./offsets { Span }
import ./profile { Profile, Use }

// The picture has a letter for each byte: r if it was read, w if it was written, c if it was copied
// out, and a dot if it was untouched.
pub fn drawn(picture: Str) -> Profile {
  var profile = Profile.new()
  for at, letter in picture.bytes {
    use = Use.all[".cwr".find(letter) else panic("there's no such use")]
    profile.add(use, Span { from: at, to: at + 1 })
  }

  profile
}

// Draws a table in which each record is used with this chance.
pub fn sparse_table(record: Str, count: Int, percent: Int, seed: u32) -> Text {
  var rng = random.new(seed), picture = ""
  for _ in 0..count {
    picture.add(if rng.below(100) < percent { record } else { ".".repeat(record.size) })
  }

  picture
}
