import ./model { most }

type Offset = Int where 0 <= it < 20

test "each offset gets the most of its uses, in the fewest runs" (marks: List<(Offset, Use)>) {
  runs = flatten(20, use => {
    offsets = Set.of(marks.filter(mark => mark.1 == use).map(mark => mark.0)).keys().sorted()
    offsets.map(at => Span { from: at, to: at + 1 })
  })

  expect runs.flat_map(run => List.filled(run.span.size(), run.use))
    == List.filled_by(20, at => most(marks.filter(mark => mark.0 == at).map(mark => mark.1)))
  expect runs[0].span.from == 0
  for index in 1..runs.size {
    expect runs[index].span.from == runs[index - 1].span.to
    expect runs[index].use != runs[index - 1].use
  }
}
