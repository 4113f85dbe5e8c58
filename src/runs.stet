// A usage profile, as runs of offsets that had the same use.
import ./offsets { Span }
import ./site { Site, Use }

pub data Run { span: Span, use: Use }

// Returns the profile of a site, up to the size of its largest block.
pub fn of_site(site: Site) -> List<Run> { flatten(site.sizes.largest, use => site.spans(use)) }

// Returns runs that cover the offsets below `size` in order, and give each the most of its uses.
// Neighbors always differ. `spans_with` must return spans in ascending order.
pub fn flatten(size: Size, spans_with: fn(Use) -> List<Span>) -> List<Run> {
  layers = Use.all.map(spans_with)
  var runs = List<Run>(), cursors = List.filled(layers.size, 0), from: Size = 0
  while from < size {
    var use = Use.untouched, to = size
    for index, spans in layers {
      while spans.get(cursors[index]) is some(span) and span.to <= from { cursors[index] += 1 }
      span = spans.get(cursors[index]) else continue
      if span.from <= from { use = use.at_least(Use.all[index]) }
      to = min(to, if span.from <= from { span.to } else { span.from })
    }

    push_joined(edit runs, Run { span: Span { from, to }, use })
    from = to
  }

  runs
}

pub fn push_joined(edit runs: List<Run>, run: Run) {
  if edit runs.last() is some(last) and last.use == run.use and last.span.to == run.span.from {
    last.span.to = run.span.to
  } else {
    runs.push(run)
  }
}
