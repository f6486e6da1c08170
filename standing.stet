// The definitions that the ledger's claims use. They count in the ideal's parts, and never run.

part of ledger

// The weight of all of a trace's clients, which decides the parts that claims count in.
pub spec data TotalWeight { value: Int }

// How a client has fared so far, which is its `Share` in parts.
pub spec data Standing {
  weight: Int,
  service: Int,
  lag: Int,
  behind: PeakInParts,
  ahead: PeakInParts,
}

// Returns a standing after a stretch in which the client earned these parts and got this service.
pub spec fn Standing.after(self, earned: Int, service: Int, per_tick: Int, end: Int) -> Standing {
  lag = @lag + earned - service * per_tick
  Standing {
    weight: @weight,
    service: @service + service,
    lag,
    behind: @behind.raised(lag, end),
    ahead: @ahead.raised(-lag, end),
  }
}

pub spec fn Share.is_standing(self, standing: Standing, per_tick: Int) -> Bool {
  @service == standing.service
    and @entitlement.is_ratio(standing.lag + per_tick * standing.service, per_tick)
    and @lag.is_ratio(standing.lag, per_tick)
    and is_peak(@worst_lag, standing.behind, per_tick)
    and is_peak(@worst_lead, standing.ahead, per_tick)
}

spec fn Standing.is_within_peaks(self) -> Bool { -@ahead.amount <= @lag <= @behind.amount }

spec fn weight_at(accounts: [Account], priority: Int) -> Int {
  accounts.sum(account => if account.priority == priority { Int(account.weight) } else { 0 })
}

spec fn standing_of(account: Account, groups: Groups) -> Standing {
  balance = account.balance
  at_rest = Standing {
    weight: account.weight,
    service: account.service,
    lag: balance.parts.base,
    behind: balance.behind(),
    ahead: balance.ahead(),
  }

  priority = account.priority else return at_rest
  group = groups.get(GroupKey { priority, tier: account.seat.tier }) else return at_rest
  Standing {
    ..at_rest,
    lag: balance.lag_on(group.clock, account.weight),
    behind: balance.behind_on(group.clock, account.weight),
  }
}

pub spec fn Ledger.size(self) -> Int { @accounts.size }

pub spec fn Ledger.per_tick(self) -> Int { @parts.per_tick }

pub spec fn Ledger.priority(self, client: Int) -> Int? { @accounts.get(client)?.priority }

pub spec fn Ledger.weight(self, client: Int) -> Int { @accounts.get(client)?.weight else 0 }

pub spec fn Ledger.standing(self, client: Int) -> Standing {
  require 0 <= client < @accounts.size

  standing_of(@accounts[client], @groups)
}

// Returns true if a client has work at this priority, and none has any at a higher one.
pub spec fn Ledger.has_top(self, top: Int) -> Bool {
  (any account in @accounts { account.priority == top }) and every account in @accounts {
    if account.priority is some(priority) { priority <= top }
  }
}

pub spec fn Ledger.total_weight_at(self, priority: Int) -> Int { weight_at(@accounts, priority) }

// Returns the parts that a client earns in each tick of service, while this priority is the top.
pub spec fn Ledger.rate(self, client: Int, top: Int) -> Int {
  if @priority(client) != top { return 0 }
  @per_tick() / max(@total_weight_at(top), 1) * @weight(client)
}

pub spec fn Ledger.has_priorities_of(self, before: Ledger) -> Bool {
  @size() == before.size() and @per_tick() == before.per_tick() and every i in 0..@size() {
    @priority(i) == before.priority(i) and @weight(i) == before.weight(i)
  }
}

// Returns true if no client has earned anything since `before`, or been forgiven anything.
pub spec fn Ledger.stands_as(self, before: Ledger) -> Bool {
  @size() == before.size()
    and @per_tick() == before.per_tick()
    and every i in 0..@size() { @standing(i) == before.standing(i) }
}

// Returns true if this is the ledger `before`, after it has served a client for a span. Each client
// at the priority `top` earns its weight's part of the span, and no other earns any.
pub spec fn Ledger.has_served(self, before: Ledger, client: Int, span: Span, top: Int) -> Bool {
  ticks = span.end - span.start
  @size() == before.size()
    and @per_tick() == before.per_tick()
    and before.total_weight_at(top) > 0
    and every i in 0..@size() {
      step = @per_tick() / before.total_weight_at(top) * ticks
      earned = if before.priority(i) == top { step * before.weight(i) } else { 0 }
      service = if i == client { ticks } else { 0 }
      @priority(i) == before.priority(i)
        and @standing(i) == before.standing(i).after(earned, service, @per_tick(), span.end)
    }
}

// Returns true if the clients have these weights, and no work, service or lag since `start`.
pub spec fn Ledger.is_new(self, weights: [Weight], start: Int) -> Bool {
  @size() == weights.size and every i, weight in weights {
    even = PeakInParts { amount: 0, at: start }
    @priority(i) is none
      and @standing(i) == Standing { weight, service: 0, lag: 0, behind: even, ahead: even }
  }
}

// Returns true if this is when a lag is first worked off in a span, at `gain` parts in each tick.
pub spec fn is_catch_up(found: Int?, span: Span, lag: Int, gain: Int) -> Bool {
  gain >= 0
    and if lag >= 0 {
      match found {
        some(at) => span.start <= at <= span.end
          and (at - span.start - 1) * gain < lag <= (at - span.start) * gain
        none => gain == 0 or (span.end - span.start) * gain < lag
      }
    }
}
