// The unevenness that's carried from one round to the next.
import server/store

// A crew that has had more than its share of dread is in credit, and one that has had less is in
// debt.
pub type Credits { pub readonly by_crew: List<Int> = [] }
  claim @by_crew.sum() == 0

pub Credits is store.Row

pub fn Credits.new() -> Credits { Credits {} }

pub fn Credits.add_crew(edit self) {
  claim @by_crew == old @by_crew + [0]

  @by_crew.push(0)
}

// Credits each crew with its dread for the round, less an equal share of the total. `dread` is none
// for a crew that had the day off, whose credit stays as it is.
pub fn Credits.settle(edit self, dread: [Size?]) {
  proved require dread.size == @by_crew.size
  claim @by_crew.size == dread.size
  claim every crew, felt in dread {
    is_fair_change(dread, felt, @by_crew[crew] - (old @by_crew)[crew])
  }

  crews = List.filled_by(dread.size, crew => crew)
  working = crews.filter(crew => dread[crew] is not none)
  heaviest_first = working.sorted_by(crew => -(@by_crew[crew] + (dread[crew] else 0)))
  if heaviest_first.is_empty() { return }

  // Points that don't divide evenly go on the shares of the heaviest crews, which keeps the credits
  // as close to zero as they can be.
  total = dread.sum(felt => felt else 0)
  (share, odd_points) = (total / heaviest_first.size, total % heaviest_first.size)
  prove crews.sum(crew => dread[crew] else 0) == total
  prove heaviest_first.sum(crew => dread[crew] else 0) == total
  prove heaviest_first.all_distinct(crew => crew)
  prove every crew, felt in dread { heaviest_first.has(crew) == (felt is not none) }
  for rank, crew in heaviest_first {
    invariant @by_crew.sum()
      == heaviest_first[..rank].sum(done => dread[done] else 0)
        - rank * share
        - min(rank, odd_points)
    invariant every each, felt in dread {
      change = @by_crew[each] - (old @by_crew)[each]
      if heaviest_first[..rank].has(each) {
        share <= (felt else 0) - change <= share + min(odd_points, 1)
      } else {
        change == 0
      }
    }

    @by_crew[crew] += (dread[crew] else 0) - share - if rank < odd_points { 1 } else { 0 }
  }
}

// Whether `change` is how far `felt` is above the working crews' average, rounded up or down.
pub spec fn is_fair_change(dread: [Size?], felt: Size?, change: Int) -> Bool {
  own = felt else return change == 0
  (total, crew_count) = (dread.sum(each => each else 0), dread.count(each => each is not none))
  crew_count > 0
    and total / crew_count <= own - change <= total / crew_count + min(total % crew_count, 1)
}
