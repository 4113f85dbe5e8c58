type Small = Int where 0 <= it <= 12
data Step { a: Small, b: Small, is_refilled: Bool }

// Returns each linked offset, with its source and its offset there.
fn bytes_of(links: [Link]) -> List<(Int, Int, Int)> {
  var bytes = List<(Int, Int, Int)>()
  for link in links {
    for at in link.span.from..link.span.to { bytes.push((at, link.source, at + link.shift)) }
  }

  bytes
}

fn Links.list(self, span: Span) -> List<Link> {
  var links = List<Link>()
  @list_within(span, edit links)
  links
}

test "links agree with a list of bytes" (steps: List<Step>) {
  var links = Links.empty, bytes = List<(Int, Int, Int)>()
  for source, step in steps {
    span = Span { from: min(step.a, step.b), to: max(step.a, step.b) }
    inside = bytes.filter(byte => span.from <= byte.0 < span.to)
    expect bytes_of(links.list(span)) == inside
    expect links.first_meeting(span) == links.list(offsets.everything)
      .first_where(link => inside.any(byte => bytes_of([link]).has(byte)))

    var removed = List<Link>(), count = links.size()
    (middle, before) = (links.middle(span), count)
    while links.cut_first(span) is some((part, remnants)) {
      removed.push(part)
      count += remnants - 1
    }

    expect bytes_of(removed) == inside and links.size() == count
    expect middle == if count > before { removed[0] } else { none }
    bytes.retain(byte => not inside.has(byte))
    if step.is_refilled and span.size() > 0 {
      link = Link { span, source, shift: 100 * source }
      links.add(link)
      bytes = (bytes + bytes_of([link])).sorted()
    }

    expect bytes_of(links.list(Span { from: 0, to: 12 })) == bytes
  }
}
