// Trades jobs between crews to lighten the heaviest loads.
import ./budget { Budget, OutOfSteps }
import ./plan { Plan }
import ./trade { Scale, Terms, Trader, best_terms, has_no_trade, is_sound }

// Sorting the crews and making a trade take about as long as this many steps.
const steps_per_trade = 2_000

data Trade { from: Size, to: Size, terms: Terms }

// The scales on which one crew is known to have no trade with another.
data Settled { small: Bool = false, large: Bool = false }

// The crews as they stand, and what's known of each pair. A trade changes only two of them, so most
// pairs needn't be searched again.
type Market { traders: List<Trader>, settled: List<List<Settled>> }
  claim @settled.size == @traders.size and every row in @settled { row.size == @traders.size }
  claim every from, giver in @traders {
    every to, taker in @traders {
      (not @settled[from][to].small or has_no_trade(giver, taker, :small))
        and (not @settled[from][to].large or has_no_trade(giver, taker, :large))
    }
  }

// Trades until no trade would lighten the heavier of any two crews, or the budget runs out.
pub fn balance(edit plan: Plan, edit budget: Budget) {
  claim terminates
  claim plan.bidders == old plan.bidders and plan.crew_of.size == old plan.crew_of.size
  claim is_balanced(plan) or Budget.spend failed _
  claim trade.consider.calls.size <= (old budget).steps_left - budget.steps_left

  // Nothing is uncovered to make the loads lighter, and the heaviest load never grows.
  claim every job, holder in plan.crew_of { (holder is none) == ((old plan).crew_of[job] is none) }
  claim every limit: Int {
    if loads_are_within(old plan, limit) { loads_are_within(plan, limit) }
  }

  // So `make_trade`'s claims cover every change that's made here.
  claim never uses Plan.give except [make_trade]
  claim never uses Plan.take_back except [make_trade]

  var market = Market(plan)
  loop {
    decreases budget.steps_left

    next = market.next_trade(plan, edit budget) catch OutOfSteps(_) { none }
    make_trade(edit plan, edit market, next else return)
  }
}

fn trader_of(plan: Plan, crew: Size) -> Trader {
  Trader { bidder: plan.bidders[crew], jobs: plan.jobs_held_by(crew) }
}

fn Market.new(plan: Plan) -> Market {
  count = plan.bidders.size
  Market {
    traders: List.filled_by(count, crew => trader_of(plan, crew)),
    settled: List.filled(count, List.filled(count, Settled {})),
  }
}

fn Market.update(edit self, crew: Size, take trader: Trader) {
  @traders[crew] = trader
  for other in 0..@traders.size {
    @settled[crew][other] = Settled {}
    @settled[other][crew] = Settled {}
  }
}

// Large trades take far longer to find, so they're only sought once no small one is left.
fn Market.next_trade(edit self, plan: Plan, edit budget: Budget) -> Trade? {
  budget.spend(steps_per_trade)
  heaviest_first = plan.crews().sorted_by(crew => -plan.load(crew))
  @first_trade(heaviest_first, :small, edit budget)
    else @first_trade(heaviest_first, :large, edit budget)
}

// The best trade for the first of these crews that has one.
fn Market.first_trade(edit self, crews: [Size], scale: Scale, edit budget: Budget) -> Trade? {
  for crew in crews {
    var best: Trade? = none
    for other in 0..@traders.size {
      if other == crew { continue }
      @search(crew, other, scale, edit best, edit budget)
      @search(other, crew, scale, edit best, edit budget)
    }

    if best is not none { return best }
  }

  none
}

fn Market.search(
  edit self,
  from: Size,
  to: Size,
  scale: Scale,
  edit best: Trade?,
  edit budget: Budget,
) {
  edit is_settled = match scale {
    :small => @settled[from][to].small
    :large => @settled[from][to].large
  }

  if is_settled { return }
  match best_terms(@traders[from], @traders[to], scale, edit budget) {
    none => is_settled = true
    some(terms) => if not (best is some(it) and it.terms.loads <= terms.loads) {
      best = Trade { from, to, terms }
    }
  }
}

fn make_trade(edit plan: Plan, edit market: Market, next: Trade) {
  proved require next.from != next.to
    and next.from < plan.bidders.size
    and next.to < plan.bidders.size
  proved require is_sound(trader_of(plan, next.from), trader_of(plan, next.to), next.terms)
  claim plan.bidders == old plan.bidders and plan.crew_of.size == old plan.crew_of.size
  claim every job, holder in plan.crew_of { (holder is none) == ((old plan).crew_of[job] is none) }

  // Both crews end up lighter than the heavier of them was, and nobody else is affected.
  claim every crew in 0..plan.bidders.size {
    if crew == next.from or crew == next.to {
      load_of(plan, crew) < max(load_of(old plan, next.from), load_of(old plan, next.to))
    } else {
      load_of(plan, crew) == load_of(old plan, crew)
    }
  }

  Trade { from, to, terms } = next
  plan.take_back_all(terms.gives, from)
  plan.take_back_all(terms.takes, to)
  plan.give_all(terms.gives, to)
  plan.give_all(terms.takes, from)
  market.update(from, trader_of(plan, from))
  market.update(to, trader_of(plan, to))
}

// What the claims above mean.

spec fn load_of(plan: Plan, crew: Int) -> Int {
  if 0 <= crew < plan.bidders.size { plan.bidders[crew].credit + plan.dread[crew] } else { 0 }
}

spec fn loads_are_within(plan: Plan, limit: Int) -> Bool {
  every crew in 0..plan.bidders.size { load_of(plan, crew) <= limit }
}

pub spec fn is_balanced(plan: Plan) -> Bool {
  every from in 0..plan.bidders.size {
    every to in 0..plan.bidders.size {
      (giver, taker) = (trader_of(plan, from), trader_of(plan, to))
      from == to or (has_no_trade(giver, taker, :small) and has_no_trade(giver, taker, :large))
    }
  }
}
