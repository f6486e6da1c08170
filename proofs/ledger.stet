// The lemmas that the ledger's proofs use.

part of ledger

proof fn level_divides_tick(ledger: Ledger, priority: Int) {
  require ledger.levels.has(priority)

  spec weight = ledger.total_weight_at(priority)
  claim ledger.per_tick() / weight * weight == ledger.per_tick()

  divides_factorial(weight, ledger.whole.value)
}

// Returns true if a group's clock has counted `step` more parts, up to the time `end`.
spec fn Group.has_advanced(self, before: Group, step: Int, end: Int) -> Bool {
  identical(@members, before.members)
    and @clock.parts.per_tick == before.clock.parts.per_tick
    and @clock.parts.earned == before.clock.parts.earned + step
    and @clock.ticked_at == end
}

// Returns true if the clocks at `top` have advanced like that, and no other has.
spec fn has_ticked(before: Groups, after: Groups, top: Int, step: Int, end: Int) -> Bool {
  step > 0 and every key, group in before {
    after.get(key) is some(later)
      and if key.0 == top {
        later.has_advanced(group, step, end)
      } else {
        later.clock.reads_as(group.clock)
      }
  }
}

// Returns true if the groups at `top` in the first few tiers have shared a span, and that's all.
spec fn has_advanced_below(
  tier: Int,
  before: Groups,
  after: Groups,
  top: Int,
  total: Int,
  span: Span,
) -> Bool {
  (every key, _ in after { before.has(key) }) and every key, group in before {
    step = group.clock.parts.per_tick / max(total, 1) * (span.end - span.start)
    after.get(key) is some(later)
      and if key.0 == top and key.1 < tier {
        later.has_advanced(group, step, span.end)
      } else {
        identical(later, group)
      }
  }
}

proof fn all_have_ticked(
  tier_count: Int,
  before: Groups,
  after: Groups,
  top: Int,
  total: Int,
  span: Span,
  per_tick: Int,
) {
  require has_advanced_below(tier_count, before, after, top, total, span) and span.start < span.end
  require total > 0 and per_tick > 0 and per_tick / total * total == per_tick
  require every key, group in before {
    key.1 < tier_count and group.clock.parts.per_tick == per_tick
  }

  claim has_ticked(before, after, top, per_tick / total * (span.end - span.start), span.end)
}

// An account that isn't touched earns through its clock, and can only fall further behind.
proof fn waiting_account(
  account: Account,
  before: Groups,
  after: Groups,
  top: Int,
  step: Int,
  end: Int,
) {
  require has_ticked(before, after, top, step, end)
    and standing_of(account, before).is_within_peaks()
  require if account.priority is some(priority) { before.has((priority, account.tier)) }

  spec earned = if account.priority == top { step * account.weight } else { 0 }
  claim standing_of(account, after) == standing_of(account, before).after(earned, 0, 0, end)
}

// No client earns more than all of the service, so the one that's served can't fall behind.
proof fn served_account(
  account: Account,
  served: Account,
  before: Groups,
  after: Groups,
  top: Int,
  step: Int,
  span: Span,
) {
  spec (ticks, per_tick) = (span.end - span.start, account.balance.parts.per_tick)
  spec standing = standing_of(account, before)
  spec earned = if account.priority == top { step * account.weight } else { 0 }

  require has_ticked(before, after, top, step, span.end) and standing.is_within_peaks()
  require account.priority is some(own) and before.has((own, account.tier))
  require earned <= per_tick * ticks
  require served.weight == account.weight and served.priority == account.priority
  require served.tier == account.tier and served.service == account.service + ticks
  require served.balance.parts.base == account.balance.parts.base - per_tick * ticks
  require served.balance.behind() == standing.behind
  require served.balance.ahead() == standing.ahead.raised(-standing_of(served, after).lag, span.end)

  claim standing_of(served, after) == standing.after(earned, ticks, per_tick, span.end)

  prove standing_of(served, after).lag == standing.lag + earned - per_tick * ticks
}

pub proof fn weight_of_first(ledger: Ledger, priority: Int, count: Int) {
  require 0 <= count <= ledger.size()
  claim weight_at(ledger.accounts[..count], priority) == range_list(0, count).sum(client => {
    if ledger.priority(client) == priority { ledger.weight(client) } else { 0 }
  })

  if count > 0 { weight_of_first(ledger, priority, count - 1) }
}
