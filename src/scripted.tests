// Replays traces that are written out in a test, with semicolons between their lines.
import ./budget { Budget }
import ./ledger { TriedSizes }
import ./replay { Replay, Summary }
import ./trace { Position }

// `number` says which of the traces this is.
pub fn play(edit replay: Replay, lines: Str, number: Size = 0) {
  for index, line in lines.split(';').list() {
    replay.apply(trace.parse(line) else continue, Position { trace: number, line: index + 1 })
  }
}

pub fn replay_of(
  lines: Str,
  budget: Budget = Budget {},
  tried: TriedSizes = Map(),
  number: Size = 0,
) -> Summary {
  var replay = Replay.new(budget, tried)
  play(edit replay, lines, number)
  replay.finish()
}
