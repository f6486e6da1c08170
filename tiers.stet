// Decides which clients share a scale, and when it's restarted. This only affects the cost.
//
// Every amount on a scale is as large as the scale. So clients are put in tiers by the size of
// their reduced amounts, and each tier has its own scale.

import ./balance { Clock, Scale }
import ./span { Span }

// A scale that has grown only this often is too small to be worth restarting.
const free_growths = 32

// A restart costs about as much as this many growths of the scale, for each word of the amounts.
const growths_per_word = 4

// Every client starts in the first tier, and no more than this many should inherit a large scale.
const most_newcomers = 1000

// A tier's scale, and how it has been used since it was started.
pub data Tier {
  scale: Scale = Scale(),

  // The clients whose balances may be in the scale's units, and the priorities whose clocks may be.
  clients: Set<Size> = Set(),
  priorities: Set<Int> = Set(),

  // How many of the scale's growths were for a total weight, and not for a client's past.
  new_totals: Size = 0,

  // The clients that have been served and still have work.
  taking_turns: Set<Size> = Set(),

  // How many of those there were lately. It falls slowly, since a crowd may come back.
  crowd: Size = 0,
}

// Returns the most words that a tier is meant for, in each of a client's reduced amounts.
pub fn capacity(tier: Size) -> Int { 4 << (2 * tier) }

// Returns the lowest tier for amounts of this many words.
pub fn tier_for(words: Size) -> Size {
  var tier: Size = 0
  while capacity(tier) < words { tier += 1 }
  tier
}

// Records that the scale is used for this client's balance, and the clock at this priority.
pub fn Tier.record_use(edit self, client: Size, priority: Int) {
  @clients.add(client)
  @priorities.add(priority)
}

pub fn Tier.record_service(edit self, client: Size, priority: Int) {
  if @taking_turns.has(client) { return }
  @record_use(client, priority)
  @taking_turns.add(client)
}

pub fn Tier.record_leaving(edit self, client: Size, priority: Int) {
  if not @taking_turns.swap_remove(client) { @record_use(client, priority) }
}

// Divides a span among the total weight at a priority, on this tier's clock there.
pub fn Tier.advance(edit self, edit clock: Clock, priority: Int, span: Span, total: Int) {
  proved require total > 0 and clock.parts.per_tick / total * total == clock.parts.per_tick

  growths = @scale.growths
  clock.advance(edit @scale, span, total)
  if @scale.growths > growths { @new_totals += 1 }
  @priorities.add(priority)
  @crowd = max(@crowd - 1, @taking_turns.size)
}

// Returns true if the scale is so much larger than its clients need that a restart would pay.
pub fn Tier.is_overgrown(self, tier: Size) -> Bool {
  limit = free_growths + growths_per_word * capacity(tier)
  is_due = @scale.growths > limit or (tier == 0 and @clients.size > most_newcomers)
  if not is_due or @scale.words() <= 2 * capacity(tier) { return false }

  // Clients that take turns would only bring their pasts straight back.
  @new_totals > limit or @clients.size > 3 * @crowd
}
