// What's known of a ledger stays true of any that extends it.
part of ledger

pub proof fn extends_itself(ledger: Ledger) {
  about ledger.extends(ledger)
  claim ledger.extends(ledger)
}

pub proof fn extends_on(a: Ledger, b: Ledger, c: Ledger) {
  about a.extends(b), b.extends(c)
  claim if a.extends(b) and b.extends(c) { a.extends(c) }
}

pub proof fn reads_last(end: Ledger, ledger: Ledger, place: Place) {
  about end.extends(ledger), end.counts_as_read(place)
  claim if end.extends(ledger) and place.is_read(ledger.sites) { end.counts_as_read(place) }
}

proof fn flows_last(end: Ledger, ledger: Ledger, from: Place, to: Place) {
  require end.extends(ledger), ledger.flows.leads(from, to), end.counts_as_read(to)
  claim end.counts_as_read(from)

  prove end.flows.leads(from, to)
  prove every other: Place {
    if end.flows.leads(to, other) { end.flows.leads(from, other) }
  }
}
