// Trades jobs between crews to lighten the heaviest loads.
import ./budget { Budget, OutOfSteps, steps_per_trade }
import ./plan { Plan }
import ./trade { Scale, Terms, Trader, are_in_one_round, best_terms, has_no_trade, are_valid_terms }

data Trade { from: Size, to: Size, terms: Terms }

// The scales on which one crew is known to have no trade with another.
data Settled { small: Bool = false, large: Bool = false }

// The crews as they stand, and what's known of each pair. A trade changes only two of them, so most
// pairs needn't be searched again.
type Market { traders: List<Trader>, settled: List<List<Settled>> }
  claim @settled.size == @traders.size and every row in @settled { row.size == @traders.size }
  claim every from, giver in @traders {
    every to, taker in @traders {
      (not @settled[from][to].small or has_no_trade(giver, taker, :small))
        and (not @settled[from][to].large or has_no_trade(giver, taker, :large))
    }
  }

// Trades until no trade would lighten the heavier of any two crews, or the budget runs out.
pub fn balance(edit plan: Plan, edit budget: Budget) {
  claim terminates
  claim plan.bidders == old plan.bidders and plan.crew_of.size == old plan.crew_of.size
  claim is_balanced(plan) or Budget.spend failed _
  claim trade.weigh.calls.size <= (old budget).steps_left - budget.steps_left

  // Nothing is uncovered to make the loads lighter, and the heaviest load never grows.
  claim every job, holder in plan.crew_of { (holder is none) == ((old plan).crew_of[job] is none) }
  claim every limit: Int {
    if loads_are_within(old plan, limit) { loads_are_within(plan, limit) }
  }

  // So `make_trade`'s claims cover every change that's made here.
  claim never uses Plan.give except [make_trade]
  claim never uses Plan.take_back except [make_trade]

  var market = Market(plan)
  loop {
    decreases budget.steps_left

    next = market.next_trade(plan, edit budget) catch OutOfSteps(_) { none }
    make_trade(edit plan, edit market, next else return)
  }
}

pub fn trader_of(plan: Plan, crew: Size) -> Trader {
  proved require crew < plan.bidders.size
  claim never panics

  Trader { bidder: plan.bidders[crew], jobs: plan.jobs_held_by(crew) }
}

fn Market.new(plan: Plan) -> Market {
  claim result.stands_for(plan)

  count = plan.bidders.size
  Market {
    traders: List.filled_by(count, crew => trader_of(plan, crew)),
    settled: List.filled(count, List.filled(count, Settled {})),
  }
}

fn Market.update(edit self, crew: Size, take trader: Trader) {
  proved require crew < @traders.size
  claim @traders == (old @traders).with_item_at(crew, trader)

  for other in 0..@traders.size {
    invariant every done in 0..other {
      @settled[crew][done] == Settled {} and @settled[done][crew] == Settled {}
    }

    @settled[crew][other] = Settled {}
    @settled[other][crew] = Settled {}
  }

  // Nothing is now known of this crew, so it may change.
  prove every from, giver in @traders {
    every to, taker in @traders {
      if @settled[from][to].large {
        from != crew and to != crew and has_no_trade(giver, taker, :large)
      }
    }
  }

  @traders[crew] = trader
}

// Large trades take far longer to find, so they're only sought once no small one is left.
fn Market.next_trade(edit self, plan: Plan, edit budget: Budget) -> Trade? {
  proved require @stands_for(plan)
  claim @traders == old @traders
  claim if fails { Budget.spend failed _ }
  claim trade.weigh.calls.size <= (old budget).steps_left - budget.steps_left
  claim if succeeds { budget.steps_left < (old budget).steps_left }
  claim if succeeds {
    if result is some(next) { is_valid_trade(@traders, next) } else { is_balanced(plan) }
  }

  budget.spend(steps_per_trade)
  heaviest_first = plan.crews().sorted_by(crew => -plan.load(crew))

  // Sorting loses no crew, so every pair is searched.
  prove every crew in 0..plan.bidders.size {
    plan.crews()[crew] == crew and heaviest_first.has(crew)
  }

  next = @first_trade(heaviest_first, :small, edit budget)
    else @first_trade(heaviest_first, :large, edit budget)
  if next is none {
    proof no_pair_is_missed(self, plan, heaviest_first)
  }

  next
}

// The best trade for the first of these crews that has one.
fn Market.first_trade(edit self, crews: [Size], scale: Scale, edit budget: Budget) -> Trade? {
  proved require every crew in crews { crew < @traders.size }
  proved require every giver in @traders {
    every taker in @traders { are_in_one_round(giver, taker) }
  }

  claim @traders == old @traders
  claim if fails { Budget.spend failed _ }
  claim trade.weigh.calls.size <= (old budget).steps_left - budget.steps_left
  claim budget.steps_left <= (old budget).steps_left
  claim if succeeds and result is some(next) { is_valid_trade(@traders, next) }
  claim if succeeds and result is none {
    every crew in crews { has_none_with_first(@traders, crew, @traders.size, scale) }
  }

  for crew in crews {
    var best: Trade? = none
    for other in 0..@traders.size {
      if other == crew { continue }
      @search(crew, other, scale, edit best, edit budget)
      @search(other, crew, scale, edit best, edit budget)
    }

    if best is not none { return best }
  }

  none
}

fn Market.search(
  edit self,
  from: Size,
  to: Size,
  scale: Scale,
  edit best: Trade?,
  edit budget: Budget,
) {
  proved require from != to and from < @traders.size and to < @traders.size
  proved require are_in_one_round(@traders[from], @traders[to])
  proved require if best is some(next) { is_valid_trade(@traders, next) }
  claim @traders == old @traders
  claim if fails { Budget.spend failed _ }
  claim trade.weigh.calls.size <= (old budget).steps_left - budget.steps_left
  claim budget.steps_left <= (old budget).steps_left
  claim if best is some(next) { is_valid_trade(@traders, next) }
  claim if succeeds and best is none {
    old best is none and has_no_trade(@traders[from], @traders[to], scale)
  }

  edit is_settled = match scale {
    :small => @settled[from][to].small
    :large => @settled[from][to].large
  }

  if is_settled { return }
  match best_terms(@traders[from], @traders[to], scale, edit budget) {
    none => is_settled = true
    some(terms) => if not (best is some(it) and it.terms.loads <= terms.loads) {
      best = Trade { from, to, terms }
    }
  }
}

fn make_trade(edit plan: Plan, edit market: Market, next: Trade) {
  proved require market.stands_for(plan) and is_valid_trade(market.traders, next)
  claim market.stands_for(plan)
  claim plan.bidders == old plan.bidders and plan.crew_of.size == old plan.crew_of.size
  claim every job, holder in plan.crew_of { (holder is none) == ((old plan).crew_of[job] is none) }

  // Both crews end up lighter than the heavier of them was, and nobody else is affected.
  claim every crew in 0..plan.bidders.size {
    if crew == next.from or crew == next.to {
      load_of(plan, crew) < max(load_of(old plan, next.from), load_of(old plan, next.to))
    } else {
      load_of(plan, crew) == load_of(old plan, crew)
    }
  }

  Trade { from, to, terms } = next
  plan.exchange(from, terms.gives, to, terms.takes)
  prove every crew in 0..plan.bidders.size {
    crew == from or crew == to or plan.jobs_held_by(crew) == (old plan).jobs_held_by(crew)
  } by {
    if crew != from and crew != to { list_is_kept(old plan, plan, crew) }
  }

  market.update(from, trader_of(plan, from))
  market.update(to, trader_of(plan, to))
}

// What the claims above mean.

spec fn Market.stands_for(self, plan: Plan) -> Bool {
  @traders.size == plan.bidders.size
    and every crew, trader in @traders { trader == trader_of(plan, crew) }
}

// Whether two of these crews could make the trade.
spec fn is_valid_trade(traders: [Trader], next: Trade) -> Bool {
  (some(giver), some(taker)) = (traders.get(next.from), traders.get(next.to)) else return false
  next.from != next.to and are_valid_terms(giver, taker, next.terms)
}

// Whether the crew has no trade to offer any of the first `count`.
spec fn has_none_with_first(traders: [Trader], crew: Int, count: Int, scale: Scale) -> Bool {
  giver = traders.get(crew) else return false
  every other, taker in traders {
    other >= count or other == crew or has_no_trade(giver, taker, scale)
  }
}

spec fn load_of(plan: Plan, crew: Int) -> Int {
  if 0 <= crew < plan.bidders.size { plan.bidders[crew].credit + plan.dread[crew] } else { 0 }
}

spec fn loads_are_within(plan: Plan, limit: Int) -> Bool {
  every crew in 0..plan.bidders.size { load_of(plan, crew) <= limit }
}

pub spec fn is_balanced(plan: Plan) -> Bool {
  every from in 0..plan.bidders.size {
    every to in 0..plan.bidders.size {
      (giver, taker) = (trader_of(plan, from), trader_of(plan, to))
      from == to or (has_no_trade(giver, taker, :small) and has_no_trade(giver, taker, :large))
    }
  }
}

proof fn no_pair_is_missed(market: Market, plan: Plan, crews: [Size]) {
  require market.stands_for(plan) and every crew in 0..plan.bidders.size { crews.has(crew) }
  require every crew in crews {
    has_none_with_first(market.traders, crew, market.traders.size, :small)
      and has_none_with_first(market.traders, crew, market.traders.size, :large)
  }

  claim is_balanced(plan)
}

proof fn list_is_kept(before: Plan, after: Plan, crew: Size) {
  require after.crew_of.size == before.crew_of.size
  require every job, was in before.crew_of {
    (after.crew_of[job] == some(crew)) == (was == some(crew))
  }

  claim after.jobs_held_by(crew) == before.jobs_held_by(crew)

  filter_same(
    range_list(0, after.crew_of.size),
    job => after.crew_of[job] == some(crew),
    job => before.crew_of[job] == some(crew),
  )
}
