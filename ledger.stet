// The ideal: each tick of service is owed to the clients of the top priority that have work, in
// proportion to their weights. A client's lag is what it's owed, less the service that it got.
//
// Serving doesn't visit every client. Each priority has a clock, which counts what one unit of
// weight has earned there, and a client's lag is worked out from that clock when it's needed.
//
// Amounts are whole numbers of `1 / scale` ticks, so that no step has to reduce a fraction. The
// scale grows whenever service has to be divided by a total weight that it isn't a multiple of.

import big { Integer }
import sorted { SortedSet }
import ./fraction { Fraction }
import ./roster { Weight }
import ./span { Span, Ticks }

// The furthest that a client was behind or ahead, and the first time that it was that far.
pub data Peak { amount: Fraction, at: Int }

// How a client fared. Its lag is its entitlement less its service, so a negative lag is a lead.
pub data Share {
  service: Ticks,
  entitlement: Fraction,
  lag: Fraction,
  worst_lag: Peak,
  worst_lead: Peak,
}

type Account {
  weight: Weight,
  service: Ticks = 0,

  // `priority` is none while the client has no work, and then `base` is its whole lag.
  priority: Int? = none,
  base: Integer = zero(),

  // A lag only falls while its client is served, so `highest` needn't be brought up to date until
  // the client is served or leaves its level.
  highest: Mark,
  lowest: Mark,
}

// A lag that a client had, and when.
type Mark { lag: Integer = zero(), at: Int }

// The clients that have work at one priority. `weight` is their total, and `ticked_at` is the time
// when the clock last stopped advancing.
type Level { weight: Int = 0, clock: Integer = zero(), ticked_at: Int? = none }

// `priorities` has the keys of `levels`, in order.
pub type Ledger {
  scale: Integer,
  accounts: List<Account>,
  levels: Map<Int, Level>,
  priorities: SortedSet<Int>,
}

// Clients are indexes into `weights`. At `start`, none of them has work.
pub fn Ledger.new(weights: [Weight], start: Int) -> Ledger {
  even = Mark { at: start }
  Ledger {
    scale: Integer.from_int(1),
    accounts: weights.map(weight => Account { weight, highest: even, lowest: even }),
    levels: Map(),
    priorities: SortedSet.new(),
  }
}

// Records the priority that a client now competes at, or none if it has no work.
pub fn Ledger.set_priority(edit self, client: Size, priority: Int?) {
  if @accounts[client].priority == priority { return }
  @mark_highest(client)
  @leave(client)
  if priority is some(joined) { @join(client, joined) }
}

// Records that the worker served this client, which has to have work.
pub fn Ledger.serve(edit self, client: Size, span: Span) {
  require @accounts[client].priority is not none

  top = @priorities.last() else panic("a client with work is at some level")
  part = @make_divisible(@levels[top].weight)
  @mark_highest(client)
  @share_out(client, span, top, part)
  @mark_lowest(client, span.end)
}

pub fn Ledger.share(self, client: Size) -> Share {
  account = @accounts[client]
  lag = @scaled_lag(client)
  highest = @new_highest(client) else account.highest
  Share {
    service: account.service,
    entitlement: Fraction.of_integers(lag.add(@scale.mul_int(account.service)), @scale),
    lag: Fraction.of_integers(lag, @scale),
    worst_lag: @peak(highest.lag, highest.at),
    worst_lead: @peak(account.lowest.lag.neg(), account.lowest.at),
  }
}

fn Ledger.peak(self, amount: Integer, at: Int) -> Peak {
  Peak { amount: Fraction.of_integers(amount, @scale), at }
}

fn Ledger.scaled_lag(self, client: Size) -> Integer {
  account = @accounts[client]
  priority = account.priority else return account.base
  account.base.add(@levels[priority].clock.mul_int(account.weight))
}

// Returns a mark for the client's lag, if that has risen past its `highest`.
fn Ledger.new_highest(self, client: Size) -> Mark? {
  account = @accounts[client]
  at = try @levels[try account.priority].ticked_at
  lag = @scaled_lag(client)
  if lag.compare(account.highest.lag) > 0 { Mark { lag, at } } else { none }
}

fn Ledger.mark_highest(edit self, client: Size) {
  if @new_highest(client) is some(mark) { @accounts[client].highest = mark }
}

fn Ledger.mark_lowest(edit self, client: Size, at: Int) {
  lag = @scaled_lag(client)
  if lag.compare(@accounts[client].lowest.lag) < 0 { @accounts[client].lowest = Mark { lag, at } }
}

fn Ledger.leave(edit self, client: Size) {
  priority = @accounts[client].priority else return
  lag = @scaled_lag(client)
  edit account = @accounts[client]
  account.base = lag
  account.priority = none

  @levels[priority].weight -= account.weight
  if @levels[priority].weight == 0 {
    _ = @levels.swap_remove(priority)
    _ = @priorities.remove(priority)
  }
}

fn Ledger.join(edit self, client: Size, priority: Int) {
  if not @levels.has(priority) {
    @levels[priority] = Level {}
    _ = @priorities.add(priority)
  }

  // What the level has earned so far isn't this client's.
  edit account = @accounts[client]
  account.base = account.base.sub(@levels[priority].clock.mul_int(account.weight))
  account.priority = priority
  @levels[priority].weight += account.weight
}

// Grows the scale until it's a multiple of `weight`, and returns the scale divided by that.
fn Ledger.make_divisible(edit self, weight: Int) -> Integer {
  divisor = Integer.from_int(weight)
  division = @scale.div_rem_floor(divisor) else panic("a level has a client")
  if division.remainder.is_zero() { return division.quotient }

  remainder = division.remainder.to_int() else panic("a remainder is less than its divisor")
  common = weight.gcd(remainder)
  factor = weight / common
  @rescale(factor)
  division.quotient.mul_int(factor).add_int(remainder / common)
}

fn Ledger.rescale(edit self, factor: Int) {
  @scale = @scale.mul_int(factor)
  for _, edit level in @levels { level.clock = level.clock.mul_int(factor) }
  for edit account in @accounts {
    account.base = account.base.mul_int(factor)
    account.highest.lag = account.highest.lag.mul_int(factor)
    account.lowest.lag = account.lowest.lag.mul_int(factor)
  }
}

// `part` is what one unit of weight at the top level earns in a tick.
fn Ledger.share_out(edit self, client: Size, span: Span, top: Int, part: Integer) {
  edit level = @levels[top]
  level.clock = level.clock.add(part.mul_int(span.length()))
  level.ticked_at = span.end

  edit account = @accounts[client]
  account.base = account.base.sub(@scale.mul_int(span.length()))
  account.service += span.length()
}

fn zero() -> Integer { Integer.from_int(0) }
