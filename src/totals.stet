// Adds up what several runs showed. Each is replayed to its end by itself, so no block, copy or
// summary of copies can reach another run.
import ./replay { Counts, Summary }
import ./site { Site }

pub type Totals {
  pub readonly summary: Summary = Summary { counts: Counts {}, heap_peak: none, sites: [] },
  numbers: Map<Text, Size> = Map(),
}
  // Each name has one site.
  claim every name, number in @numbers {
    number < @summary.sites.size and @summary.sites[number].name == name
  }
  claim every number, site in @summary.sites { @numbers.get(site.name) == number }

// True if these sites have every access that the other one has, under its name.
pub spec fn covers(sites: [Site], other: Site) -> Bool {
  any site in sites { site.extends(other) }
}

pub fn Totals.new() -> Totals { Totals {} }

pub fn Totals.add(edit self, run: Summary) {
  // No access is lost, from this run or from an earlier one.
  claim every site in run.sites { covers(@summary.sites, site) }
  claim @extends(old self)

  @summary.counts.events += run.counts.events
  @summary.counts.outside += run.counts.outside
  @summary.counts.stray_frees += run.counts.stray_frees
  if run.heap_peak is some(peak) {
    @summary.heap_peak = peak.at_least(@summary.heap_peak else peak)
  }

  for site in run.sites { @add_site(site) }
}

pub fn Totals.into_summary(take self) -> Summary {
  claim identical(result, old @summary)

  take @summary
}

pub spec fn Totals.extends(self, earlier: Totals) -> Bool {
  @summary.sites.size >= earlier.summary.sites.size
    and every number, site in earlier.summary.sites { @summary.sites[number].extends(site) }
}

fn Totals.add_site(edit self, site: Site) {
  claim covers(@summary.sites, site) and @extends(old self)

  if @numbers.get(site.name) is some(number) { return @summary.sites[number].add_run(site) }
  @numbers[site.name] = @summary.sites.size
  @summary.sites.push(site)
}
