// The ideal: each tick of service is owed to the clients of the top priority that have work, in
// proportion to their weights. A client's lag is what it's owed, less the service that it got.
//
// Serving doesn't visit every client. Each priority has a clock, which counts what one unit of
// weight has earned there, and a client's lag is worked out from that clock when it's needed.
//
// Amounts are whole numbers of `1 / scale` ticks, so that no step has to reduce a fraction. The
// scale grows whenever service has to be divided by a total weight that it isn't a multiple of.

part proofs/ledger

import big { Integer }
import sorted { SortedMap }
import ./balance { Peak }
import ./fraction { Fraction }
import ./roster { Weight }
import ./span { Span, Ticks }

// How a client fared. Its lag is its entitlement less its service, so a negative lag is a lead.
pub data Share {
  service: Ticks,
  entitlement: Fraction,
  lag: Fraction,
  worst_lag: Peak,
  worst_lead: Peak,
}

type Account {
  weight: Weight,
  service: Ticks = 0,

  // `priority` is none while the client has no work, and then `base` is its whole lag.
  priority: Int? = none,
  base: Integer = zero(),

  // A lag only falls while its client is served, so `highest` needn't be brought up to date until
  // the client is served or leaves its level.
  highest: Mark,
  lowest: Mark,
}

// A lag that a client had, and when.
type Mark { lag: Integer = zero(), at: Int }

// The clients that have work at one priority. `weight` is their total, and `ticked_at` is the time
// when the clock last stopped advancing.
type Level { weight: Int = 0, clock: Integer = zero(), ticked_at: Int? = none }

// `priorities` has the keys of `levels`, in order.
pub type Ledger {
  scale: Integer,
  accounts: List<Account>,
  levels: Map<Int, Level>,
  priorities: SortedMap<Int, ()>,
}
  claim @scale.value() > 0
  claim @priorities.is_valid()
  claim every priority: Int { @priorities.has(priority) == @levels.has(priority) }
  claim every account in @accounts {
    if account.priority is some(priority) { @levels.has(priority) }
  }
  claim every priority, level in @levels { 0 < level.weight == weight_at(@accounts, priority) }

  // A lag can only be past its mark if its level's clock has advanced.
  claim every account in @accounts {
    lag_of(account, @levels) <= account.highest.lag.value()
      or account.priority is some(priority) and @levels.get(priority)?.ticked_at is not none
  }

  // One client's lag is the others' lead.
  claim total_lag(@accounts, @levels) == 0

spec fn weight_at(accounts: [Account], priority: Int) -> Int {
  accounts.sum(account => if account.priority == priority { Int(account.weight) } else { 0 })
}

spec fn lag_of(account: Account, levels: Map<Int, Level>) -> Int {
  priority = account.priority else return account.base.value()
  level = levels.get(priority) else return account.base.value()
  account.base.value() + level.clock.value() * account.weight
}

spec fn total_lag(accounts: [Account], levels: Map<Int, Level>) -> Int {
  accounts.sum(account => lag_of(account, levels))
}

pub spec fn Ledger.size(self) -> Int { @accounts.size }

pub spec fn Ledger.priority(self, client: Int) -> Int? { @accounts.get(client)?.priority }

pub spec fn Ledger.weight(self, client: Int) -> Int { @accounts.get(client)?.weight else 0 }

pub spec fn Ledger.service(self, client: Int) -> Int { @accounts.get(client)?.service else 0 }

// How many of the ledger's units make a tick.
pub spec fn Ledger.units_per_tick(self) -> Int { @scale.value() }

// A client's lag, worst lag and entitlement, each times the scale.
pub spec fn Ledger.lag(self, client: Int) -> Int {
  require 0 <= client < @accounts.size

  lag_of(@accounts[client], @levels)
}

pub spec fn Ledger.worst(self, client: Int) -> Int {
  require 0 <= client < @accounts.size

  max(@accounts[client].highest.lag.value(), @lag(client))
}

pub spec fn Ledger.owed(self, client: Int) -> Int {
  require 0 <= client < @accounts.size

  @lag(client) + @accounts[client].service * @scale.value()
}

// Returns true if a client has work at this priority, and none has any at a higher one.
spec fn is_top(accounts: [Account], top: Int) -> Bool {
  (any account in accounts { account.priority == top }) and every account in accounts {
    if account.priority is some(priority) { priority <= top }
  }
}

pub spec fn Ledger.has_top(self, top: Int) -> Bool { is_top(@accounts, top) }

pub spec fn Ledger.total_weight_at(self, priority: Int) -> Int { weight_at(@accounts, priority) }

// Returns true if this is the ledger `before`, after it has served a client for some ticks and
// divided them among the clients at the priority `top`. It gathers the claims on `serve`.
pub spec fn Ledger.has_served(self, before: Ledger, client: Int, ticks: Int, top: Int) -> Bool {
  (old_units, units) = (before.units_per_tick(), @units_per_tick())
  @size() == before.size() and every i in 0..@size() {
    weight = if before.priority(i) == top { before.weight(i) } else { 0 }
    @weight(i) == before.weight(i)
      and @priority(i) == before.priority(i)
      and @service(i) == before.service(i) + (if i == client { ticks } else { 0 })
      and (@owed(i) * old_units - before.owed(i) * units) * before.total_weight_at(top)
        == ticks * weight * old_units * units
      and @worst(i) * old_units == max(before.worst(i) * units, @lag(i) * old_units)
  }
}

spec fn is_same_client(a: Account, b: Account) -> Bool {
  a.weight == b.weight and a.priority == b.priority and a.service == b.service
}

spec fn Ledger.has_clients_of(self, other: Ledger) -> Bool {
  @accounts.size == other.accounts.size
    and every i, account in @accounts { is_same_client(account, other.accounts[i]) }
}

// Clients are indexes into `weights`. At `start`, none of them has work.
pub fn Ledger.new(weights: [Weight], start: Int) -> Ledger {
  claim result.accounts.size == weights.size
  claim every i, account in result.accounts {
    account.weight == weights[i]
      and account.priority is none
      and account.service == 0
      and result.owed(i) == 0
      and result.worst(i) == 0
  }

  even = Mark { at: start }
  Ledger {
    scale: Integer.from_int(1),
    accounts: weights.map(weight => Account { weight, highest: even, lowest: even }),
    levels: Map(),
    priorities: SortedMap.new(),
  }
}

// Records the priority that a client now competes at, or none if it has no work.
pub fn Ledger.set_priority(edit self, client: Size, priority: Int?) {
  require client < @accounts.size
  claim @scale == old @scale and @accounts.size == old @accounts.size
  claim every i, account in @accounts {
    before = (old @accounts)[i]
    account.weight == before.weight
      and account.service == before.service
      and account.priority == if i == client { priority } else { before.priority }
  }

  // Getting work or losing it earns nothing, and forgives nothing.
  claim every i in 0..@accounts.size {
    @lag(i) == (old self).lag(i) and @worst(i) == (old self).worst(i)
  }

  if @accounts[client].priority == priority { return }
  @mark_highest(client)
  @leave(client)
  if priority is some(joined) { @join(client, joined) }
}

// Records that the worker served this client, which has to have work.
pub fn Ledger.serve(edit self, client: Size, span: Span) {
  require client < @accounts.size and @accounts[client].priority is not none
  claim @accounts.size == old @accounts.size
  claim every i, account in @accounts {
    before = (old @accounts)[i]
    account.weight == before.weight
      and account.priority == before.priority
      and account.service == before.service + if i == client { span.end - span.start } else { 0 }
  }

  // A client with no work earns nothing. The scale may grow, so amounts are cross-multiplied.
  claim every i, account in @accounts {
    if account.priority is none {
      @owed(i) * old @scale.value() == (old self).owed(i) * @scale.value()
    }
  }

  // Each client of the top priority earns its weight's part of the span, and no other earns any.
  claim every top: Int {
    if is_top(old @accounts, top) {
      every i, account in old @accounts {
        gained = @owed(i) * old @scale.value() - (old self).owed(i) * @scale.value()
        weight = if account.priority == top { Int(account.weight) } else { 0 }
        gained * weight_at(old @accounts, top)
          == (span.end - span.start) * weight * old @scale.value() * @scale.value()
      }
    }
  }

  // A client's worst lag is the larger of its worst until now and its new lag.
  claim every i in 0..@accounts.size {
    @worst(i) * old @scale.value()
      == max((old self).worst(i) * @scale.value(), @lag(i) * old @scale.value())
  }

  top = @priorities.last()?.key else panic("a client with work is at some level")
  part = @make_divisible(@levels[top].weight)
  spec rescaled = self
  @share_out(client, span, top, part)

  prove every other: Int {
    if is_top(old @accounts, other) { other == top }
  }

  prove part.value() * weight_at(old @accounts, top) == @scale.value()
  prove every i, account in old @accounts {
    gained = @owed(i) * old @scale.value() - (old self).owed(i) * @scale.value()
    weight = if account.priority == top { Int(account.weight) } else { 0 }
    gained * weight_at(old @accounts, top)
      == (span.end - span.start) * weight * old @scale.value() * @scale.value()
  } by {
    prove rescaled.owed(i) * old @scale.value() == (old self).owed(i) * @scale.value()
    earning_in_ticks(
      (old self).owed(i),
      rescaled.owed(i),
      @owed(i),
      old @scale.value(),
      @scale.value(),
      part.value(),
      weight_at(old @accounts, top),
      (span.end - span.start) * if account.priority == top { Int(account.weight) } else { 0 },
    )
  }
}

pub fn Ledger.share(self, client: Size) -> Share {
  require client < @accounts.size
  claim result.service == @accounts[client].service
  claim result.entitlement.is_ratio(@owed(client), @scale.value())
  claim result.lag.is_ratio(@lag(client), @scale.value())
  claim result.worst_lag.amount.is_ratio(@worst(client), @scale.value())

  account = @accounts[client]
  lag = @scaled_lag(client)
  highest = @new_highest(client) else account.highest
  Share {
    service: account.service,
    entitlement: Fraction.of_integers(lag.add(@scale.mul_int(account.service)), @scale),
    lag: Fraction.of_integers(lag, @scale),
    worst_lag: @peak(highest.lag, highest.at),
    worst_lead: @peak(account.lowest.lag.neg(), account.lowest.at),
  }
}

// The entitlements add up to exactly the service that was given.
pub proof fn shares_add_up(ledger: Ledger) {
  claim range_list(0, ledger.accounts.size).sum(client => ledger.owed(client))
    == ledger.accounts.sum(account => account.service) * ledger.scale.value()

  first_shares_add_up(ledger, ledger.accounts.size)
}

fn Ledger.peak(self, amount: Integer, at: Int) -> Peak {
  Peak { amount: Fraction.of_integers(amount, @scale), at }
}

fn Ledger.scaled_lag(self, client: Size) -> Integer {
  claim result.value() == @lag(client)

  account = @accounts[client]
  priority = account.priority else return account.base
  account.base.add(@levels[priority].clock.mul_int(account.weight))
}

// Returns a mark for the client's lag, if that has risen past its `highest`.
fn Ledger.new_highest(self, client: Size) -> Mark? {
  account = @accounts[client]
  at = try @levels[try account.priority].ticked_at
  lag = @scaled_lag(client)
  if lag.compare(account.highest.lag) > 0 { Mark { lag, at } } else { none }
}

fn Ledger.mark_highest(edit self, client: Size) {
  require client < @accounts.size
  claim @accounts[client].highest.lag.value() == (old self).worst(client)

  if @new_highest(client) is some(mark) { @accounts[client].highest = mark }
}

fn Ledger.mark_lowest(edit self, client: Size, at: Int) {
  claim @scale == old @scale and @has_clients_of(old self)
  claim every i in 0..@accounts.size {
    @lag(i) == (old self).lag(i) and @worst(i) == (old self).worst(i)
  }

  lag = @scaled_lag(client)
  if lag.compare(@accounts[client].lowest.lag) < 0 { @accounts[client].lowest = Mark { lag, at } }
}

fn Ledger.leave(edit self, client: Size) {
  proved require client < @accounts.size and @lag(client) <= @accounts[client].highest.lag.value()

  priority = @accounts[client].priority else return
  lag = @scaled_lag(client)
  edit account = @accounts[client]
  account.base = lag
  account.priority = none

  @levels[priority].weight -= account.weight
  if @levels[priority].weight == 0 {
    _ = @levels.swap_remove(priority)
    _ = @priorities.remove(priority)
  }

  prove every other in @accounts {
    if other.priority == priority { @levels.has(priority) }
  }

  prove every i in 0..@accounts.size { @lag(i) == (old self).lag(i) }
  proof sum_after_scaling(old @accounts, old @levels, @accounts, @levels, 1)
}

fn Ledger.join(edit self, client: Size, priority: Int) {
  proved require client < @accounts.size and @accounts[client].priority is none

  if not @levels.has(priority) {
    @levels[priority] = Level {}
    _ = @priorities.put(priority, ())
  }

  // What the level has earned so far isn't this client's.
  edit account = @accounts[client]
  account.base = account.base.sub(@levels[priority].clock.mul_int(account.weight))
  account.priority = priority
  @levels[priority].weight += account.weight
}

// Grows the scale until it's a multiple of `weight`, and returns the scale divided by that.
fn Ledger.make_divisible(edit self, weight: Int) -> Integer {
  proved require weight > 0
  claim result.value() * weight == @scale.value()
  claim @has_clients_of(old self)
  claim every priority: Int {
    @levels.get(priority)?.weight == (old @levels).get(priority)?.weight
  }

  claim every i in 0..@accounts.size {
    @owed(i) * old @scale.value() == (old self).owed(i) * @scale.value()
      and @worst(i) * old @scale.value() == (old self).worst(i) * @scale.value()
  }

  divisor = Integer.from_int(weight)
  division = @scale.div_rem_floor(divisor) else panic("a level has a client")
  if division.remainder.is_zero() { return division.quotient }

  remainder = division.remainder.to_int() else panic("a remainder is less than its divisor")
  common = weight.gcd(remainder)
  factor = weight / common
  @rescale(factor)
  division.quotient.mul_int(factor).add_int(remainder / common)
}

fn Ledger.rescale(edit self, factor: Int) {
  proved require factor > 0
  claim @scale.value() == old @scale.value() * factor
  claim @has_clients_of(old self)
  claim every priority: Int {
    @levels.get(priority)?.weight == (old @levels).get(priority)?.weight
  }

  claim every i in 0..@accounts.size {
    @lag(i) == (old self).lag(i) * factor and @worst(i) == (old self).worst(i) * factor
  }

  @scale = @scale.mul_int(factor)
  rescale_levels(edit @levels, factor)
  rescale_accounts(edit @accounts, factor)

  proof sum_after_scaling(old @accounts, old @levels, @accounts, @levels, factor)
}

fn rescale_levels(edit levels: Map<Int, Level>, factor: Int) {
  claim every priority: Int { levels.has(priority) == (old levels).has(priority) }
  claim every priority, level in levels {
    before = (old levels)[priority]
    level.weight == before.weight
      and level.ticked_at == before.ticked_at
      and level.clock.value() == before.clock.value() * factor
  }

  for _, edit level in levels { level.clock = level.clock.mul_int(factor) }
}

fn rescale_accounts(edit accounts: [Account], factor: Int) {
  claim every i, account in accounts {
    before = (old accounts)[i]
    is_same_client(account, before)
      and account.base.value() == before.base.value() * factor
      and account.highest.lag.value() == before.highest.lag.value() * factor
  }

  for edit account in accounts {
    account.base = account.base.mul_int(factor)
    account.highest.lag = account.highest.lag.mul_int(factor)
    account.lowest.lag = account.lowest.lag.mul_int(factor)
  }
}

// `part` is what one unit of weight at the top level earns in a tick.
fn Ledger.share_out(edit self, client: Size, span: Span, top: Int, part: Integer) {
  proved require @levels.has(top) and part.value() * @levels[top].weight == @scale.value()
  proved require client < @accounts.size
  claim @scale == old @scale and @accounts.size == old @accounts.size
  claim every i, account in @accounts {
    before = (old @accounts)[i]
    account.weight == before.weight
      and account.priority == before.priority
      and account.service == before.service + if i == client { span.end - span.start } else { 0 }
  }

  claim every i, account in old @accounts {
    weight = if account.priority == top { Int(account.weight) } else { 0 }
    @owed(i) == (old self).owed(i) + part.value() * (span.end - span.start) * weight
  }

  claim every i in 0..@accounts.size { @worst(i) == max((old self).worst(i), @lag(i)) }

  @mark_highest(client)
  spec marked = self
  edit level = @levels[top]
  level.clock = level.clock.add(part.mul_int(span.length()))
  level.ticked_at = span.end
  proof sum_after_tick(@accounts, marked.levels, @levels, top, part.value() * span.length())

  edit account = @accounts[client]
  account.base = account.base.sub(@scale.mul_int(span.length()))
  account.service += span.length()

  spec step = part.value() * (span.end - span.start)
  prove every i, other in old @accounts {
    earned = if other.priority == top { step * other.weight } else { 0 }
    served = if i == client { @scale.value() * (span.end - span.start) } else { 0 }
    @lag(i) == (old self).lag(i) + earned - served
  }

  // No client earns more than all of the service, so the one that's served can't fall behind.
  prove if account.priority == top { account.weight <= weight_at(old @accounts, top) }
  prove if account.priority == top { part.value() * account.weight <= @scale.value() }
  prove @lag(client) <= (old self).lag(client)
  prove every i in 0..@accounts.size { i == client or @lag(i) >= (old self).lag(i) }
  prove every i in 0..@accounts.size { @worst(i) == max((old self).worst(i), @lag(i)) }

  @mark_lowest(client, span.end)
}

fn zero() -> Integer { Integer.from_int(0) }
