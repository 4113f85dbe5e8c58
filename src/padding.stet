// Drops the parts of a long line that make no difference to it, so that it needn't be held whole.
import ./trace { Fields }

// A copy has four fields, and one more is enough to refuse any line.
const max_fields = 5

// Any field that's this long after its zeros are squeezed is a comment or a mistake, however it
// ends.
const max_field_size = 32

// Shortens the start of a line, so that it parses just as before, whatever follows. Only the name
// of a site, with any blanks after it, can stay long.
pub fn squeeze(edit line: List<u8>) {
  is_alloc = Fields { rest: line }.next() == "alloc"
  var fields = Fields { rest: line }, short = List<u8>()
  for index in 0..max_fields {
    if is_alloc and index == 3 {
      name_start = line.size - fields.past_blanks().size
      if short.size < name_start { line = short + line[name_start..] }
      return
    }

    field = fields.next()
    if field.is_empty() { break }
    short.extend(without_zeros(field).first_items(max_field_size))
    if not fields.rest.is_empty() { short.push(' ') }
  }

  line = short
}

// Two leading zeros are left, since 00x1 isn't a number and 0x1 is.
fn without_zeros(field: [u8]) -> List<u8> {
  prefix = if field.starts_with("0x") { 2 } else { 0 }
  zeros = field.skip(prefix, "0") - prefix
  concat([field[..prefix], field[prefix + max(zeros - 2, 0)..]])
}
