// The lemmas that the ledger's proofs use.

part of ledger

proof fn level_divides_tick(ledger: Ledger, priority: Int) {
  require ledger.levels.has(priority)

  spec weight = ledger.levels[priority].weight
  claim ledger.per_tick() / weight * weight == ledger.per_tick()

  divides_factorial(weight, ledger.accounts.sum(account => account.weight))
}

// Returns the parts that one unit of a level's weight earns in a span.
spec fn step_of(level: Level, span: Span) -> Int {
  level.clock.parts.per_tick / max(level.weight, 1) * (span.end - span.start)
}

// Returns true if the clock at `top` has advanced through the span, and no other has.
spec fn has_ticked(before: Map<Int, Level>, after: Map<Int, Level>, top: Int, span: Span) -> Bool {
  before.has(top) and after.has(top) and every priority, level in before {
    after.get(priority) is some(later)
      and if priority == top {
        step_of(level, span) > 0
          and later.clock.parts.earned == level.clock.parts.earned + step_of(level, span)
          and later.clock.ticked_at == span.end
      } else {
        later.clock.reads_as(level.clock)
      }
  }
}

// An account that isn't touched earns through its clock, and can only fall further behind.
proof fn waiting_account(
  account: Account,
  before: Map<Int, Level>,
  after: Map<Int, Level>,
  top: Int,
  span: Span,
) {
  require has_ticked(before, after, top, span) and standing_of(account, before).is_within_peaks()
  require if account.priority is some(priority) { before.has(priority) }

  spec earned = if account.priority == top {
    step_of(before[top], span) * account.weight
  } else {
    0
  }

  claim standing_of(account, after) == standing_of(account, before).after(earned, 0, 0, span.end)
}

// No client earns more than all of the service, so the one that's served can't fall behind.
proof fn served_account(
  account: Account,
  served: Account,
  before: Map<Int, Level>,
  after: Map<Int, Level>,
  top: Int,
  span: Span,
) {
  spec (ticks, per_tick) = (span.end - span.start, account.balance.parts.per_tick)
  spec standing = standing_of(account, before)

  require has_ticked(before, after, top, span) and standing.is_within_peaks()
  require account.priority is some(own) and before.has(own)
  require before[top].clock.parts.per_tick == per_tick
  require if account.priority == top { account.weight <= before[top].weight }
  require served.weight == account.weight and served.priority == account.priority
  require served.service == account.service + ticks
  require served.balance.parts.base == account.balance.parts.base - per_tick * ticks
  require served.balance.behind() == standing.behind
  require served.balance.ahead() == standing.ahead.raised(-standing_of(served, after).lag, span.end)

  spec earned = if account.priority == top {
    step_of(before[top], span) * account.weight
  } else {
    0
  }

  claim standing_of(served, after) == standing.after(earned, ticks, per_tick, span.end)

  prove standing_of(served, after).lag == standing.lag + earned - per_tick * ticks
}

pub proof fn weight_of_first(ledger: Ledger, priority: Int, count: Int) {
  require 0 <= count <= ledger.size()
  claim weight_at(ledger.accounts[..count], priority) == range_list(0, count).sum(client => {
    if ledger.priority(client) == priority { ledger.weight(client) } else { 0 }
  })

  if count > 0 { weight_of_first(ledger, priority, count - 1) }
}
