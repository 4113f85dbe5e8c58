// Every threshold for following copies, and the decisions that depend on them. A change to any can
// change which copies are summarized, and so which sites get a warning.

// The fields are those that an option or a test sets, and the constants below are the rest.
pub data Budget {
  // How many snapshots, and links in them, may be kept: a fixed number, and some more for each
  // block and link that the live heap has had at once.
  base: Size = default_base,
  per_live: Size = 4,
  // A chain this short is always followed. Reads may take as many steps along longer ones as would
  // follow `base` short chains, and some more for each event.
  short_chain: Size = 16,
  steps_per_event: Size = 4,
  // How many links a copy may hand on from one block, once the live blocks have over `base`.
  per_copy: Size = 16,
  // How many links and snapshots may be added between sweeps, however few the last one left.
  between_sweeps: Size = 1024,
}

pub const default_base = 250_000

// While the live blocks have few links, a copy may hand on this many times `per_copy`. Bundling
// them makes chains longer, and so leads to summaries.
const uncrowded_factor = 64

// There's memory to spare while no more than a quarter of `base` is kept.
const spare_divisor = 4

// Shedding frees half of the limit, so that it's seldom needed.
const shed_divisor = 2

// A duplicate costs only time, so it takes this many to weigh as much as a link that's kept.
const duplicates_per_link = 8

// A sweep visits every link, and every slot even if it's vacant. So that sweeping takes only a
// share of the time, the next one waits for the weight to double, and to grow by one more for every
// few slots.
const growth_between_sweeps = 2
const slots_per_link = 4

// Returns how many snapshots, and links in them, may be kept.
pub fn Budget.limit(self, most_live: Int) -> Int { @base + @per_live * most_live }

pub fn Budget.limit_after_shedding(self, most_live: Int) -> Int { @limit(most_live) / shed_divisor }

pub fn Budget.has_memory_to_spare(self, kept: Int) -> Bool { kept <= @base / spare_divisor }

// Returns how many links a copy may hand on from one block, before they have to be bundled.
pub fn Budget.links_per_copy(self, live_links: Size) -> Int {
  if live_links > @base { @per_copy } else { @per_copy * uncrowded_factor }
}

pub fn Budget.is_short_chain(self, depth: Size) -> Bool { depth <= @short_chain }

pub fn Budget.initial_steps(self) -> i128 { i128(@base) * @short_chain }

// Spent links cost memory while they're held, and time whenever they're duplicated. This measures
// the most that they could be costing.
pub fn sweep_weight(held: Int, duplicated: Int) -> Int { held + duplicated / duplicates_per_link }

// Returns the weight that brings on the next sweep, given what the last one left.
pub fn Budget.next_sweep(self, weight: Int, slots: Int) -> Int {
  growth_between_sweeps * weight + slots / slots_per_link + @between_sweeps
}
