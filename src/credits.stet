// The unevenness that's carried from one round to the next.
import server/store

// A crew that has had more than its share of dread is in credit, and one that has had less is in
// debt.
pub type Credits { pub readonly by_crew: List<Int> = [] }
  claim @by_crew.sum() == 0

pub Credits is store.Row

pub fn Credits.new() -> Credits { Credits {} }

pub fn Credits.add_crew(edit self) {
  claim @by_crew == old @by_crew + [0]

  @by_crew.push(0)
}

// Credits each crew with its dread for the round, less an equal share of the total. `dread` is none
// for a crew that had the day off, whose credit stays as it is.
pub fn Credits.settle(edit self, dread: [Size?]) {
  proved require dread.size == @by_crew.size
  claim @by_crew.size == dread.size
  claim every crew, felt in dread {
    is_fair_change(dread, felt, @by_crew[crew] - (old @by_crew)[crew])
  }

  loads: List<Int?> =
    List.filled_by(dread.size, crew => dread[crew].map(felt => @by_crew[crew] + felt))
  shares = equal_shares(dread.sum(felt => felt else 0), loads)
  for crew, felt in dread { @by_crew[crew] += (felt else 0) - shares[crew] }
}

// Crews past the end of `corrections` joined too late for them, and keep what they have.
pub fn Credits.correct(edit self, corrections: [Int]) {
  require corrections.size <= @by_crew.size
  proved require corrections.sum() == 0
  claim @by_crew.size == (old @by_crew).size
  claim every crew, was in old @by_crew { @by_crew[crew] == was + (corrections.get(crew) else 0) }

  for crew, correction in corrections { @by_crew[crew] += correction }
}

// Shares `total` among the working crews, which are those that have a load. Points that don't
// divide evenly go to the heaviest, which keeps the credits as close to zero as they can be.
pub fn equal_shares(total: Size, loads: [Int?]) -> List<Int> {
  claim result.size == loads.size
  claim if loads.count(load => load is not none) > 0 { result.sum() == total }
  claim every crew, load in loads {
    working = loads.count(each => each is not none)
    if load is none {
      result[crew] == 0
    } else {
      working > 0 and total / working <= result[crew] <= total / working + min(total % working, 1)
    }
  }

  // No odd point passes over a heavier crew, or one that's as heavy and has a lower number.
  claim every a, first in loads {
    every b, second in loads {
      if first is some(x) and second is some(y) and (x > y or (x == y and a < b)) {
        result[a] >= result[b]
      }
    }
  }

  working = List.filled_by(loads.size, crew => crew).filter(crew => loads[crew] is not none)
  heaviest_first = working.sorted_by(crew => -(loads[crew] else 0))
  var shares: List<Int> = List.filled(loads.size, 0)
  if heaviest_first.is_empty() { return shares }

  (share, odd_points) = (total / heaviest_first.size, total % heaviest_first.size)
  prove heaviest_first.size == loads.count(load => load is not none)
  prove heaviest_first.all_distinct(crew => crew)
  prove every crew, load in loads { heaviest_first.has(crew) == (load is not none) }
  for rank, crew in heaviest_first {
    invariant shares.sum() == rank * share + min(rank, odd_points)
    invariant every each, load in loads {
      if load is none { shares[each] == 0 }
    }

    invariant every place, each in heaviest_first {
      shares[each] == if place >= rank { 0 } else if place < odd_points { share + 1 } else { share }
    }

    shares[crew] = share + if rank < odd_points { 1 } else { 0 }
  }

  shares
}

// Whether `change` is how far `felt` is above the working crews' average, rounded up or down.
pub spec fn is_fair_change(dread: [Size?], felt: Size?, change: Int) -> Bool {
  own = felt else return change == 0
  (total, crew_count) = (dread.sum(each => each else 0), dread.count(each => each is not none))
  crew_count > 0
    and total / crew_count <= own - change <= total / crew_count + min(total % crew_count, 1)
}
