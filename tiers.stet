// Decides which clients share a scale, and when it's restarted. This only affects the cost.
//
// Every amount on a scale is as large as the scale. So clients are put in tiers by the size of
// their reduced amounts, and each tier has its own scale.

import ./balance { Scale }

// A scale that has grown only this often is too small to be worth restarting.
const free_growths = 32

// A restart costs about as much as this many growths of the scale, for each word of the amounts.
const growths_per_word = 4

// A tier's scale, and how it has been used since it was started.
pub data Tier {
  scale: Scale = Scale(),

  // The clients whose balances may be in the scale's units.
  clients: Set<Size> = Set(),

  // How many of the scale's growths were for a total weight, and not for a client's past.
  new_totals: Size = 0,

  // The most clients that have shared a tick.
  most_sharing: Size = 0,
}

// Returns the most words that a tier is meant for, in each of a client's reduced amounts.
pub fn capacity(tier: Size) -> Int { 4 << (2 * tier) }

// Returns the lowest tier for amounts of this many words.
pub fn tier_for(words: Size) -> Size {
  var tier: Size = 0
  while capacity(tier) < words { tier += 1 }
  tier
}

// Returns true if the scale is so much larger than its clients need that a restart would pay.
pub fn Tier.is_overgrown(self, tier: Size) -> Bool {
  limit = free_growths + growths_per_word * capacity(tier)
  if @scale.words() <= 2 * capacity(tier) or @scale.growths <= limit { return false }

  // Clients that share with each other would only bring their pasts straight back.
  @new_totals > limit or @clients.size > 2 * @most_sharing
}
