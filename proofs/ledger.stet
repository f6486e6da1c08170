// The lemmas that the ledger's proofs use.

part of ledger

proof fn level_divides_tick(ledger: Ledger, priority: Int) {
  require ledger.levels.has(priority)

  spec weight = ledger.total_weight_at(priority)
  claim ledger.per_tick() / weight * weight == ledger.per_tick()

  divides_factorial(weight, ledger.whole.value)
}

// Returns true if a group's clock has counted `step` more parts, up to the time `end`.
spec fn Group.has_advanced(self, before: Group, step: Int, end: Int) -> Bool {
  identical(@members, before.members)
    and @clock.parts.per_tick == before.clock.parts.per_tick
    and @clock.parts.earned == before.clock.parts.earned + step
    and @clock.ticked_at == end
}

// Returns true if the clocks at `top` have advanced like that, and no other has.
spec fn has_ticked(before: Groups, after: Groups, top: Int, step: Int, end: Int) -> Bool {
  step > 0 and every key, group in before {
    after.get(key) is some(later)
      and if key.priority == top {
        later.has_advanced(group, step, end)
      } else {
        later.clock.reads_as(group.clock)
      }
  }
}

// Returns true if the groups at `top` in the first few tiers have advanced, and no other has.
spec fn has_advanced_below(
  tier: Int,
  before: Groups,
  after: Groups,
  top: Int,
  step: Int,
  end: Int,
) -> Bool {
  every key, group in before {
    after.get(key) is some(later)
      and if key.priority == top and key.tier < tier {
        later.has_advanced(group, step, end)
      } else {
        identical(later, group)
      }
  }
}

spec fn fit_ledger(groups: Groups, tier_count: Int, per_tick: Int) -> Bool {
  every key, group in groups {
    key.tier < tier_count and group.clock.parts.per_tick == per_tick
  }
}

// An account that isn't touched earns through its clock, and can only fall further behind.
proof fn waiting_account(
  account: Account,
  before: Groups,
  after: Groups,
  top: Int,
  step: Int,
  end: Int,
) {
  require has_ticked(before, after, top, step, end)
    and standing_of(account, before).is_within_peaks()
  require if account.priority is some(priority) {
    before.has(GroupKey { priority, tier: account.seat.tier })
  }

  spec earned = if account.priority == top { step * account.weight } else { 0 }
  claim standing_of(account, after) == standing_of(account, before).after(earned, 0, 0, end)
}

// No client earns more than all of the service, so the one that's served can't fall behind.
proof fn served_account(
  account: Account,
  served: Account,
  before: Groups,
  after: Groups,
  top: Int,
  step: Int,
  span: Span,
) {
  spec (ticks, per_tick) = (span.end - span.start, account.balance.parts.per_tick)
  spec standing = standing_of(account, before)
  spec earned = if account.priority == top { step * account.weight } else { 0 }

  require has_ticked(before, after, top, step, span.end) and standing.is_within_peaks()
  require account.priority is some(own)
    and before.has(GroupKey { priority: own, tier: account.seat.tier })
  require earned <= per_tick * ticks
  require served.weight == account.weight and served.priority == account.priority
  require served.seat.tier == account.seat.tier and served.service == account.service + ticks
  require served.balance.parts.base == account.balance.parts.base - per_tick * ticks
  require served.balance.behind() == standing.behind
  require served.balance.ahead() == standing.ahead.raised(-standing_of(served, after).lag, span.end)

  claim standing_of(served, after) == standing.after(earned, ticks, per_tick, span.end)

  prove standing_of(served, after).lag == standing.lag + earned - per_tick * ticks
}

// So a ledger has served a client if its clocks have ticked, and that client's account is right.
proof fn all_accounts(before: Ledger, after: Ledger, client: Int, top: Int, span: Span) {
  require before.total_weight_at(top) > 0 and after.per_tick() == before.per_tick()
  require 0 <= client < before.size() == after.size()

  spec ticks = span.end - span.start
  spec step = before.per_tick() / before.total_weight_at(top) * ticks
  spec earned = if before.priority(client) == top { step * before.weight(client) } else { 0 }

  require has_ticked(before.groups, after.groups, top, step, span.end)
  require every i, account in before.accounts {
    i == client or identical(after.accounts[i], account)
  }

  require after.priority(client) == before.priority(client)
  require after.standing(client)
    == before.standing(client).after(earned, ticks, before.per_tick(), span.end)

  claim after.has_served(before, client, span, top)

  prove every i, account in before.accounts {
    share = if account.priority == top { step * account.weight } else { 0 }
    i == client or after.standing(i) == before.standing(i).after(share, 0, 0, span.end)
  } by {
    waiting_account(account, before.groups, after.groups, top, step, span.end)
  }
}

pub proof fn weight_of_first(ledger: Ledger, priority: Int, count: Int) {
  require 0 <= count <= ledger.size()
  claim weight_at(ledger.accounts[..count], priority) == range_list(0, count).sum(client => {
    if ledger.priority(client) == priority { ledger.weight(client) } else { 0 }
  })

  if count > 0 { weight_of_first(ledger, priority, count - 1) }
}
