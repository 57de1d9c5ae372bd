// A festival, with its crews and their credits.
import server/store
import ./credits { Credits }
import ./work { Crew, Name }

pub data Leader { id: Text, name: Text }

// A crew has no leader once that member has deleted their account.
pub data LedCrew { crew: Crew, leader: Leader? }

pub fn LedCrew.is_led_by(self, member: Str) -> Bool {
  @leader is some(leader) and leader.id == member
}

// A crew keeps its position for good, and is never removed, since its credit would go with it.
pub type Festival {
  pub readonly name: Name,
  pub readonly organizer: Text,  // a member's id
  pub readonly crews: List<LedCrew>,
  pub readonly credits: Credits,
}
  claim @credits.by_crew.size == @crews.size

pub Festival is store.Row
pub Festival is Equal

pub fn Festival.new(take name: Name, organizer: Str) -> Festival {
  Festival { name, organizer, crews: [], credits: Credits() }
}

pub fn Festival.crew_led_by(self, member: Str) -> Size? {
  // The routes and the stored rules both ask this, so neither would notice a mistake in it.
  claim match result {
    some(at) => at < @crews.size and @crews[at].leader?.id == member
    none => every led in @crews { led.leader?.id != member }
  }

  @crews.find_where(crew => crew.is_led_by(member))
}

pub fn Festival.add_crew(edit self, take crew: LedCrew) {
  claim @crews == old @crews + [crew] and @credits.by_crew == (old @credits).by_crew + [0]

  @crews.push(crew)
  @credits.add_crew()
}

pub fn Festival.replace_crew(edit self, at: Size, take crew: LedCrew) { @crews[at] = crew }

pub fn Festival.remove_leader(edit self, member: Str) {
  claim @name == old @name and @organizer == old @organizer and @credits == old @credits
  claim @crews.size == old @crews.size
  claim every at, was in old @crews {
    @crews[at].crew == was.crew
      and @crews[at].leader == if was.leader?.id == member { none } else { was.leader }
  }

  for edit crew in @crews {
    if crew.is_led_by(member) { crew.leader = none }
  }
}

// `dread` is what each crew's jobs came to in a round.
pub fn Festival.settle(edit self, dread: [Size]) {
  require dread.size == @crews.size
  claim @name == old @name and @organizer == old @organizer and @crews == old @crews
  claim every at, led in @crews {
    if led.crew.minutes == 0 { @credits.by_crew[at] == (old @credits).by_crew[at] }
  }

  // A working crew gains its dread, less a share that's within a point of the working crews'
  // average.
  claim every at, led in @crews {
    share = dread[at] - (@credits.by_crew[at] - (old @credits).by_crew[at])
    working = @crews.count(each => each.crew.minutes > 0)
    total = range_list(0, dread.size)
      .sum(each => if @crews[each].crew.minutes > 0 { dread[each] } else { 0 })
    if led.crew.minutes > 0 { (share - 1) * working < total < (share + 1) * working }
  }

  felt: List<Size?> =
    List.filled_by(dread.size, at => if @crews[at].crew.is_working() { dread[at] } else { none })
  prove felt.count(each => each is not none) == @crews.count(each => each.crew.minutes > 0)
  prove felt.sum(each => each else 0)
    == range_list(0, dread.size)
      .sum(each => if @crews[each].crew.minutes > 0 { dread[each] } else { 0 })
  @credits.settle(felt)
}

pub fn Festival.correct(edit self, corrections: [Int]) {
  proved require corrections.sum() == 0

  @credits.correct(corrections)
}
