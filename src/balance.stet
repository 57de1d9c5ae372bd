// Trades jobs between crews to lighten the heaviest loads.
import ./budget { Budget, OutOfSteps }
import ./plan { Plan }
import ./trade { Terms, Trader, best_terms, has_no_trade, is_sound }

// Sorting the crews and making a trade take about as long as this many steps.
const steps_per_trade = 2_000

data Trade { from: Size, to: Size, terms: Terms }

// The crews as they stand, and what's known of each pair. A trade changes only two of them, so most
// pairs needn't be searched again.
type Market { traders: List<Trader>, is_settled: List<List<Bool>> }
  claim @is_settled.size == @traders.size and every row in @is_settled { row.size == @traders.size }
  claim every from, giver in @traders {
    every to, taker in @traders {
      if @is_settled[from][to] { has_no_trade(giver, taker) }
    }
  }

// Trades until no trade would lighten the heavier of any two crews, or the budget runs out.
pub fn balance(edit plan: Plan, edit budget: Budget) {
  claim terminates
  claim plan.bidders == old plan.bidders and plan.crew_of.size == old plan.crew_of.size
  claim is_balanced(plan) or Budget.spend failed _
  claim trade.consider.calls.size <= (old budget).steps_left - budget.steps_left

  // Nothing is uncovered to make the loads lighter, and the heaviest load never grows.
  claim every job, holder in plan.crew_of { (holder is none) == ((old plan).crew_of[job] is none) }
  claim every limit: Int {
    if loads_are_within(old plan, limit) { loads_are_within(plan, limit) }
  }

  // So `make_trade`'s claims cover every change that's made here.
  claim never uses Plan.give except [make_trade]
  claim never uses Plan.take_back except [make_trade]

  var market = Market(plan)
  loop {
    decreases budget.steps_left

    next = market.next_trade(plan, edit budget) catch OutOfSteps(_) { none }
    make_trade(edit plan, edit market, next else return)
  }
}

fn trader_of(plan: Plan, crew: Size) -> Trader {
  Trader { bidder: plan.bidders[crew], jobs: plan.jobs_held_by(crew) }
}

fn Market.new(plan: Plan) -> Market {
  count = plan.bidders.size
  Market {
    traders: List.filled_by(count, crew => trader_of(plan, crew)),
    is_settled: List.filled(count, List.filled(count, false)),
  }
}

fn Market.update(edit self, crew: Size, take trader: Trader) {
  @traders[crew] = trader
  for other in 0..@traders.size {
    @is_settled[crew][other] = false
    @is_settled[other][crew] = false
  }
}

// The best trade for the heaviest crew that has one.
fn Market.next_trade(edit self, plan: Plan, edit budget: Budget) -> Trade? {
  budget.spend(steps_per_trade)
  for crew in plan.crews().sorted_by(crew => -plan.load(crew)) {
    var best: Trade? = none
    for other in 0..@traders.size {
      if other == crew { continue }
      @search_pair(crew, other, edit best, edit budget)
      @search_pair(other, crew, edit best, edit budget)
    }

    if best is not none { return best }
  }

  none
}

fn Market.search_pair(edit self, from: Size, to: Size, edit best: Trade?, edit budget: Budget) {
  if @is_settled[from][to] { return }
  match best_terms(@traders[from], @traders[to], edit budget) {
    none => @is_settled[from][to] = true
    some(terms) => if not (best is some(it) and it.terms.loads <= terms.loads) {
      best = Trade { from, to, terms }
    }
  }
}

fn make_trade(edit plan: Plan, edit market: Market, next: Trade) {
  proved require next.from != next.to
    and next.from < plan.bidders.size
    and next.to < plan.bidders.size
  proved require is_sound(trader_of(plan, next.from), trader_of(plan, next.to), next.terms)
  claim plan.bidders == old plan.bidders and plan.crew_of.size == old plan.crew_of.size
  claim every job, holder in plan.crew_of { (holder is none) == ((old plan).crew_of[job] is none) }

  // Both crews end up lighter than the heavier of them was, and nobody else is affected.
  claim every crew in 0..plan.bidders.size {
    if crew == next.from or crew == next.to {
      load_of(plan, crew) < max(load_of(old plan, next.from), load_of(old plan, next.to))
    } else {
      load_of(plan, crew) == load_of(old plan, crew)
    }
  }

  Trade { from, to, terms } = next
  plan.take_back_all(terms.gives, from)
  plan.take_back_all(terms.takes, to)
  plan.give_all(terms.gives, to)
  plan.give_all(terms.takes, from)
  market.update(from, trader_of(plan, from))
  market.update(to, trader_of(plan, to))
}

// What the claims above mean.

spec fn load_of(plan: Plan, crew: Int) -> Int {
  if 0 <= crew < plan.bidders.size { plan.bidders[crew].credit + plan.dread[crew] } else { 0 }
}

spec fn loads_are_within(plan: Plan, limit: Int) -> Bool {
  every crew in 0..plan.bidders.size { load_of(plan, crew) <= limit }
}

pub spec fn is_balanced(plan: Plan) -> Bool {
  every from in 0..plan.bidders.size {
    every to in 0..plan.bidders.size {
      from == to or has_no_trade(trader_of(plan, from), trader_of(plan, to))
    }
  }
}
