// The lemmas that the ledger's proofs use.

part of ledger

// When one level's clock advances, the lags grow by that much for each unit of weight there.
proof fn sum_after_tick(
  accounts: [Account],
  before: Map<Int, Level>,
  after: Map<Int, Level>,
  top: Int,
  step: Int,
) {
  require every account in accounts {
    lag_of(account, after)
      == lag_of(account, before) + if account.priority == top { step * account.weight } else { 0 }
  }

  claim total_lag(accounts, after) == total_lag(accounts, before) + step * weight_at(accounts, top)

  if accounts.size > 0 {
    sum_after_tick(accounts[..accounts.size - 1], before, after, top, step)
  }
}

// When every lag is multiplied by a factor, so is their sum.
proof fn sum_after_scaling(
  accounts: [Account],
  levels: Map<Int, Level>,
  scaled: [Account],
  scaled_levels: Map<Int, Level>,
  factor: Int,
) {
  require accounts.size == scaled.size
  require every i in 0..accounts.size {
    lag_of(scaled[i], scaled_levels) == lag_of(accounts[i], levels) * factor
  }

  claim total_lag(scaled, scaled_levels) == total_lag(accounts, levels) * factor

  if accounts.size > 0 {
    last = accounts.size - 1
    sum_after_scaling(accounts[..last], levels, scaled[..last], scaled_levels, factor)
  }
}

// An amount goes from `before` to `rescaled` as the scale grows, and to `after` by earning `count`
// parts. That's `count / total` ticks.
proof fn earning_in_ticks(
  before: Int,
  rescaled: Int,
  after: Int,
  old_scale: Int,
  scale: Int,
  part: Int,
  total: Int,
  count: Int,
) {
  require rescaled * old_scale == before * scale
  require part * total == scale, after == rescaled + part * count
  claim (after * old_scale - before * scale) * total == count * old_scale * scale
}

proof fn first_shares_add_up(ledger: Ledger, count: Int) {
  require 0 <= count <= ledger.accounts.size
  claim range_list(0, count).sum(client => ledger.owed(client))
    == total_lag(ledger.accounts[..count], ledger.levels)
      + ledger.accounts[..count].sum(account => account.service) * ledger.scale.value()

  if count > 0 { first_shares_add_up(ledger, count - 1) }
}

pub proof fn weight_of_first(ledger: Ledger, priority: Int, count: Int) {
  require 0 <= count <= ledger.size()
  claim weight_at(ledger.accounts[..count], priority) == range_list(0, count).sum(client => {
    if ledger.priority(client) == priority { ledger.weight(client) } else { 0 }
  })

  if count > 0 { weight_of_first(ledger, priority, count - 1) }
}
