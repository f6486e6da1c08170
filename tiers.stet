// Keeps the ledger's numbers small. This only affects the cost, and changes no client's standing.
//
// Every amount on a scale is as large as the scale. So clients are put in tiers by the size of
// their reduced amounts, and each tier has its own scale and clocks.
//
// A scale grows whenever service has to be divided by a total weight that it isn't a multiple of.
// It's restarted now and then, so that it doesn't carry the weights of clients that are long gone.

part of ledger

// A total weight fits one 64-bit word, so this many words hold a client that has met a few totals.
const first_capacity = 4

// Each tier holds four times as many words as the one before. Serving visits every tier, so there
// should be few, but a client's arithmetic costs as much as that of the largest in its tier.
const doublings_per_tier = 2

// One client's amounts can take a new scale straight back to its tier's capacity. So a scale has to
// be over this many times that, for a restart to save much.
const scale_slack = 2

// Clients that take turns bring their pasts straight back to a new scale. So it's only restarted to
// drop the others' pasts if over this many times as many clients have used it, and most would go.
const clients_per_turn_taker = 3

// A scale that has grown only this often is too small to be worth restarting.
const free_growths = 32

// A restart costs about as much as this many growths of the scale, for each word of the amounts.
const growths_per_word = 4

// Every client starts in the first tier, and no more than this many should inherit a large scale.
const most_newcomers = 1000

// A client's tier, and whether it needs a higher one. It can only move once it has left its group.
data Seat { tier: Size = 0, is_outgrown: Bool = false }

// A tier's scale, and how it has been used since it was started.
data Tier {
  scale: Scale = Scale(),

  // The clients whose balances may be in the scale's units, and the priorities whose clocks may be.
  clients: Set<Size> = Set(),
  priorities: Set<Int> = Set(),

  // How many of the scale's growths were for a total weight, and not for a client's past.
  new_totals: Size = 0,

  // The clients that have been served and still have work.
  taking_turns: Set<Size> = Set(),

  // How many of those there were lately. It falls slowly, since a crowd may come back.
  crowd: Size = 0,
}

// Returns the most words that a tier is meant for, in each of a client's reduced amounts.
fn capacity(tier: Size) -> Int { first_capacity << (doublings_per_tier * tier) }

// Returns the lowest tier for amounts of this many words.
fn tier_for(words: Size) -> Size {
  var tier: Size = 0
  while capacity(tier) < words { tier += 1 }
  tier
}

// Records that the scale is used for this client's balance, and the clock at this priority.
fn Tier.record_use(edit self, client: Size, priority: Int) {
  @clients.add(client)
  @priorities.add(priority)
}

fn Tier.record_service(edit self, client: Size, priority: Int) {
  if @taking_turns.has(client) { return }
  @record_use(client, priority)
  @taking_turns.add(client)
}

fn Tier.record_leaving(edit self, client: Size, priority: Int) {
  if not @taking_turns.swap_remove(client) { @record_use(client, priority) }
}

// Divides a span among the total weight at a priority, on this tier's clock there.
fn Tier.advance(edit self, edit clock: Clock, priority: Int, span: Span, total: Int) {
  proved require total > 0 and clock.parts.per_tick / total * total == clock.parts.per_tick

  growths = @scale.growths
  clock.advance(edit @scale, span, total)
  if @scale.growths > growths { @new_totals += 1 }
  @priorities.add(priority)
  @crowd = max(@crowd - 1, @taking_turns.size)
}

// Returns true if the scale is so much larger than its clients need that a restart would pay.
fn Tier.is_overgrown(self, tier: Size) -> Bool {
  limit = free_growths + growths_per_word * capacity(tier)
  is_due = @scale.growths > limit or (tier == 0 and @clients.size > most_newcomers)
  if not is_due or @scale.words() <= scale_slack * capacity(tier) { return false }
  @new_totals > limit or @clients.size > clients_per_turn_taker * @crowd
}

// Moves a client that has just left its group to a higher tier, if it was waiting for one.
fn Ledger.reseat_if_outgrown(edit self, client: Size) {
  claim @stands_as(old self) and @has_priorities_of(old self)

  if @accounts[client].seat.is_outgrown { @reduce(client) }
}

fn Ledger.restart_overgrown_scales(edit self) {
  claim @stands_as(old self) and @has_priorities_of(old self)

  for tier in 0..@tiers.size {
    if @tiers[tier].is_overgrown(tier) { @restart_scale(tier) }
  }
}

// Reduces the amounts that have used a tier's scale, and starts a new one. A client that has only
// waited isn't visited, unless its clock has outgrown the tier. Then its whole group starts again.
fn Ledger.restart_scale(edit self, tier: Size) {
  claim @stands_as(old self) and @has_priorities_of(old self)

  movers = @reduce_clocks(tier)
  priorities = movers.map(client => @accounts[client].priority)
  for at, client in movers {
    invariant @stands_as(old self) and every i in 0..@size() {
      @priority(i) == if movers[..at].has(i) { none } else { (old self).priority(i) }
    }

    @leave(client)
  }

  spec apart = self
  for client in replace(edit @tiers[tier], Tier {}).clients {
    invariant @stands_as(old self) and @has_priorities_of(apart)

    @reduce(client)
  }

  for at, client in movers {
    invariant @stands_as(old self) and every i in 0..@size() {
      @priority(i) == (old self).priority(i) or (@priority(i) is none and movers[at..].has(i))
    }

    if priorities[at] is some(priority) and @accounts[client].priority is none {
      @join(client, priority)
    }
  }
}

// Reduces the clocks that have used a tier's scale. Returns the members of those still too large.
fn Ledger.reduce_clocks(edit self, tier: Size) -> List<Size> {
  claim @stands_as(old self) and @has_priorities_of(old self)

  var members = List<Size>()
  for priority in @tiers[tier].priorities.keys() {
    invariant @stands_as(old self) and @has_priorities_of(old self)

    edit group = @groups.get(GroupKey { priority, tier }) else continue
    group.clock.reduce()
    if group.clock.words() > capacity(tier) { members.append(group.members.keys()) }
  }

  members
}

// Reduces a client's balance. If it has no work, it moves to the lowest tier that it fits.
fn Ledger.reduce(edit self, client: Size) {
  claim @stands_as(old self) and @has_priorities_of(old self)

  edit account = @accounts[client]
  account.balance.reduce()
  tier = tier_for(account.balance.words())
  if tier >= @tiers.size { @tiers.grow_to(tier + 1, Tier {}) }
  if account.priority is none { account.seat.tier = tier }
  account.seat.is_outgrown = account.seat.tier < tier
}
