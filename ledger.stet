// The ideal: each tick of service is owed to the clients of the top priority that have work, in
// proportion to their weights. A client's lag is what it's owed, less the service that it got.
//
// Serving doesn't visit every client. A clock counts what one unit of weight has earned at some
// priority, and a client's lag is worked out from its clock when it's needed.
//
// This file has the accounting. tiers.stet keeps its numbers small, without changing any amount.

part standing, tiers, proofs/ledger

import sorted { SortedMap }
import ./balance { Balance, Clock, Scale }
import ./fraction { Fraction }
import ./ideal { TickParts, divides_factorial, factorial }
import ./moves { Move, priority_after }
import ./peak { Peak, PeakInParts, RawPeak, is_peak }
import ./roster { Weight }
import ./span { Span, Ticks }

// How a client fared. Its lag is its entitlement less its service, so a negative lag is a lead.
pub data Share {
  service: Ticks,
  entitlement: Fraction,
  lag: Fraction,
  worst_lag: Peak,
  worst_lead: Peak,
}

// `priority` is none while the client has no work. Otherwise its balance is on its group's clock.
type Account {
  weight: Weight,
  service: Ticks = 0,
  priority: Int? = none,
  balance: Balance,
  seat: Seat = Seat {},
}

// The clients of one tier that have work at one priority.
type Group { clock: Clock, members: Set<Size> = Set() }

data GroupKey { priority: Int, tier: Size }

type Groups = Map<GroupKey, Group>

pub type Ledger {
  accounts: List<Account>,

  // The total weight of the clients that have work, at each priority.
  levels: SortedMap<Int, Int>,

  groups: Groups,
  tiers: List<Tier>,
  whole: ProofOnly<TotalWeight>,
  parts: ProofOnly<TickParts>,
}
  claim @levels.is_valid()
  claim every priority: Int {
    match @levels.get(priority) {
      some(weight) => 0 < weight == weight_at(@accounts, priority)
      none => weight_at(@accounts, priority) == 0
    }
  }

  claim every client, account in @accounts {
    if account.priority is some(priority) {
      @levels.has(priority)
        and @groups.get(GroupKey { priority, tier: account.seat.tier }) is some(group)
        and group.members.has(client)
    }
  }
  claim every account in @accounts { account.seat.tier < @tiers.size }
  claim every key, _ in @groups { key.tier < @tiers.size }

  // Every amount is counted in the same parts, and any level can divide a tick's parts exactly.
  claim @parts.per_tick == factorial(@whole.value)
    and @accounts.sum(account => account.weight) <= @whole.value
  claim every account in @accounts { account.balance.parts.per_tick == @parts.per_tick }
  claim every _, group in @groups { group.clock.parts.per_tick == @parts.per_tick }

  // No lag is past its peaks.
  claim every account in @accounts { standing_of(account, @groups).is_within_peaks() }

// Clients are indexes into `weights`. At `start`, none of them has work.
pub fn Ledger.new(weights: [Weight], start: Int) -> Ledger {
  claim result.is_new(weights, start) and result.per_tick() == factorial(weights.sum())

  Ledger.among(weights, start, proof_only(TotalWeight { value: weights.sum() }))
}

// The same, for just some of a trace's clients.
pub fn Ledger.among(weights: [Weight], start: Int, whole: ProofOnly<TotalWeight>) -> Ledger {
  proved require weights.sum() <= whole.value
  claim result.is_new(weights, start) and result.per_tick() == factorial(whole.value)

  parts: ProofOnly<TickParts> = proof_only(TickParts { per_tick: factorial(whole.value) })
  balance = Balance(parts, start)
  Ledger {
    accounts: weights.map(weight => Account { weight, balance }),
    levels: SortedMap.new(),
    groups: Map(),
    tiers: [Tier {}],
    whole,
    parts,
  }
}

// Records the priority that a client now competes at, or none if it has no work.
pub fn Ledger.set_priority(edit self, client: Size, priority: Int?) {
  require client < @accounts.size
  claim @stands_as(old self)
  claim every i in 0..@size() {
    @priority(i) == if i == client { priority } else { (old self).priority(i) }
  }

  if @accounts[client].priority == priority { return }
  @leave(client)
  @reseat_if_outgrown(client)
  @restart_overgrown_scales()
  if priority is some(joined) { @join(client, joined) }
}

pub fn Ledger.make_moves(edit self, moves: [Move]) {
  claim @stands_as(old self)
  claim every i in 0..@size() {
    @priority(i) == priority_after(moves, i, (old self).priority(i))
  }

  for move in moves { @set_priority(move.client, move.priority) }
}

// Records that the worker served this client, which has to have work.
pub fn Ledger.serve(edit self, client: Size, span: Span) {
  require client < @accounts.size and @accounts[client].priority is not none
  require span.start < span.end
  claim every top: Int {
    if (old self).has_top(top) { @has_served(old self, client, span, top) }
  }

  @share_out(client, span, @top())
  @restart_overgrown_scales()
}

// Returns the highest priority at which a client has work. There has to be one.
pub fn Ledger.top(self) -> Int {
  claim every top: Int {
    if @has_top(top) { result == top }
  }

  top = @levels.last()?.key else panic("a client with work is at some level")
  prove @levels.has(top) and weight_at(@accounts, top) > 0
  top
}

// Returns the first whole time at which a client that's served from the span's start has no lag,
// unless that's after the span. A client that's owed all of the service never gains on its lag.
pub fn Ledger.catch_up_time(edit self, client: Size, span: Span) -> Int? {
  require client < @accounts.size
  claim @stands_as(old self) and @has_priorities_of(old self)
  claim every top: Int {
    if (old self).has_top(top) {
      is_catch_up(
        result,
        span,
        (old self).standing(client).lag,
        @per_tick() - (old self).rate(client, top),
      )
    }
  }

  top = @top()
  proof level_divides_tick(self, top)
  total = @level_weight(top)
  edit account = @accounts[client]
  own = account.priority else panic("a client that's served has work")
  gain = if own == top { total - account.weight } else { total }
  prove gain >= 0
  prove @per_tick() - (old self).rate(client, top) == @per_tick() / total * gain
  if gain == 0 { return none }

  edit clock = @groups[GroupKey { priority: own, tier: account.seat.tier }].clock
  edit tier = @tiers[account.seat.tier]
  tier.record_service(client, own)
  needed = account.balance.ticks_to_repay(edit clock, edit tier.scale, account.weight, gain, total)
  spec step = @per_tick() / total * gain
  prove step > 0
  prove if (old self).standing(client).lag >= 0 { needed.value() >= 0 }
  spec lag = (old self).standing(client).lag
  prove (needed.value() - 1) * step < lag <= needed.value() * step
  prove if needed.value() > span.end - span.start { is_catch_up(none, span, lag, step) }
  ticks = try needed.to_int()
  if ticks <= span.length() { span.start + ticks } else { none }
}

// Drops a client's lag or lead, and its peaks. Returns its worst lag since that was last done.
pub fn Ledger.forgive(edit self, client: Size, now: Int) -> RawPeak {
  require client < @accounts.size
  claim result.parts == (old self).standing(client).behind and result.tick.per_tick == @per_tick()
  claim @has_priorities_of(old self)
  claim @standing(client).lag == 0 and @standing(client).behind.amount == 0
  claim every i in 0..@size() { i == client or @standing(i) == (old self).standing(i) }

  priority = @accounts[client].priority
  @leave(client)
  dropped = replace(edit @accounts[client].balance, Balance(@parts, now))
  @set_priority(client, priority)
  dropped.into_worst_lag()
}

// Returns each client's share.
pub fn Ledger.close(take self) -> List<Share> {
  claim result.size == (old self).size()
  claim every i, share in result {
    share.is_standing((old self).standing(i), (old self).per_tick())
  }

  for client in 0..@accounts.size {
    invariant @stands_as(old self) and every i in 0..client { @priority(i) is none }

    @set_priority(client, none)
  }

  List.filled_by(@accounts.size, client => @share(client))
}

// Returns a client's lag, which costs much less than its whole share. It's then left without work.
pub fn Ledger.settle(edit self, client: Size) -> Fraction {
  require client < @accounts.size
  claim @stands_as(old self) and result.is_ratio(@standing(client).lag, @per_tick())

  @set_priority(client, none)
  @accounts[client].balance.base_plus(0)
}

fn Ledger.share(self, client: Size) -> Share {
  proved require client < @accounts.size and @accounts[client].priority is none
  claim result.is_standing(@standing(client), @per_tick())

  account = @accounts[client]
  entitlement = account.balance.base_plus(account.service)
  Share {
    service: account.service,
    lag: entitlement.sub_int(account.service),
    entitlement,
    worst_lag: account.balance.worst_lag(),
    worst_lead: account.balance.worst_lead(),
  }
}

fn Ledger.level_weight(self, priority: Int) -> Int {
  claim 0 < result == @total_weight_at(priority)

  @levels.get(priority) else panic("a client has work at this priority")
}

fn Ledger.share_out(edit self, client: Size, span: Span, top: Int) {
  proved require @levels.has(top) and client < @accounts.size and span.start < span.end
  claim @has_served(old self, client, span, top)

  proof level_divides_tick(self, top)
  total = @level_weight(top)
  edit account = @accounts[client]
  priority = account.priority else panic("a client that's served has work")
  key = GroupKey { priority, tier: account.seat.tier }
  account.balance.mark_highest(edit @groups[key].clock, edit @tiers[key.tier].scale, account.weight)
  advance_clocks(edit @groups, edit @tiers, top, total, span, @parts)
  account.balance.charge(edit @groups[key].clock, edit @tiers[key.tier].scale, account.weight, span)
  account.service += span.length()
  @tiers[key.tier].record_service(client, priority)

  spec ticks = span.end - span.start
  spec step = @per_tick() / total * ticks
  prove if priority == top { account.weight <= total }
  prove fit_ledger(@groups, @tiers.size, @parts.per_tick)
  prove has_ticked(old @groups, @groups, top, step, span.end)
  proof served_account(
    (old @accounts)[client],
    @accounts[client],
    old @groups,
    @groups,
    top,
    step,
    span,
  )
  proof all_accounts(old self, self, client, top, span)
}

// Divides a span among the total weight at the top priority, on each of that priority's clocks.
fn advance_clocks(
  edit groups: Groups,
  edit tiers: [Tier],
  top: Int,
  total: Int,
  span: Span,
  parts: ProofOnly<TickParts>,
) {
  proved require total > 0 and parts.per_tick / total * total == parts.per_tick
  proved require fit_ledger(groups, tiers.size, parts.per_tick)

  spec step = parts.per_tick / total * (span.end - span.start)
  claim fit_ledger(groups, tiers.size, parts.per_tick)
  claim has_advanced_below(tiers.size, old groups, groups, top, step, span.end)

  for at, edit tier in tiers {
    invariant fit_ledger(groups, tiers.size, parts.per_tick)
    invariant has_advanced_below(at, old groups, groups, top, step, span.end)

    edit group = groups.get(GroupKey { priority: top, tier: at }) else continue
    tier.advance(edit group.clock, top, span, total)
  }
}

fn Ledger.leave(edit self, client: Size) {
  claim @stands_as(old self)
  claim every i in 0..@size() {
    @priority(i) == if i == client { none } else { (old self).priority(i) }
  }

  edit account = @accounts[client]
  priority = account.priority else return
  key = GroupKey { priority, tier: account.seat.tier }
  edit group = @groups[key]
  edit tier = @tiers[account.seat.tier]
  account.balance.mark_highest(edit group.clock, edit tier.scale, account.weight)
  account.balance.add_clock(edit group.clock, edit tier.scale, account.weight)
  account.priority = none
  tier.record_leaving(client, priority)
  _ = group.members.swap_remove(client)
  if group.members.is_empty() { _ = @groups.swap_remove(key) }

  add_weight(edit @levels, priority, -account.weight)
}

fn Ledger.join(edit self, client: Size, priority: Int) {
  proved require client < @accounts.size and @accounts[client].priority is none
  claim @stands_as(old self)
  claim every i in 0..@size() {
    @priority(i) == if i == client { some(priority) } else { (old self).priority(i) }
  }

  edit account = @accounts[client]
  edit tier = @tiers[account.seat.tier]
  key = GroupKey { priority, tier: account.seat.tier }
  if not @groups.has(key) { @groups[key] = Group { clock: Clock(@parts) } }

  edit group = @groups[key]
  account.balance.add_clock(edit group.clock, edit tier.scale, -account.weight)
  account.priority = priority
  group.members.add(client)
  tier.record_use(client, priority)
  add_weight(edit @levels, priority, account.weight)
}

// Changes a level's total weight. There's no level for a total of 0.
fn add_weight(edit levels: SortedMap<Int, Int>, priority: Int, weight: Int) {
  proved require levels.is_valid()
  claim levels.is_valid() and levels.get(priority) != 0
  claim (levels.get(priority) else 0) == ((old levels).get(priority) else 0) + weight
  claim every other: Int {
    other == priority or levels.get(other) == (old levels).get(other)
  }

  total = (levels.get(priority) else 0) + weight
  _ = if total == 0 { levels.remove(priority) } else { levels.put(priority, total) }
}
