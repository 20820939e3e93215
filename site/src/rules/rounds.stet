// How many times each desk sends the drawings back.
import json { Json }
import ./city { Desk }

pub const max_rounds = 6

pub type RoundCount = Int where 0 <= it <= max_rounds

pub type Rounds { counts: [RoundCount; 7] }
pub Rounds is Json

// Every desk passes the drawings first time.
pub fn Rounds.new() -> Rounds {
  claim every desk: Desk { result.at(desk) == 0 }

  Rounds { counts: [0; 7] }
}

pub fn Rounds.at(self, desk: Desk) -> RoundCount { @counts[Int(desk)] }

pub fn Rounds.total(self) -> Int { Desk.all.sum(desk => @at(desk)) }

pub fn Rounds.setting(self, desk: Desk, count: RoundCount) -> Rounds {
  claim result.at(desk) == count
  claim every other: Desk { other == desk or result.at(other) == @at(other) }
  claim if count == @at(desk) { identical(result, self) }

  var counts = @counts
  counts[Int(desk)] = count
  Rounds { counts }
}

pub spec fn Rounds.is_at_most(self, other: Rounds) -> Bool {
  every desk: Desk { @at(desk) <= other.at(desk) }
}

// Returns none if that would take any of the desks past the most rounds there can be.
pub fn Rounds.adding(self, extra: Int, desks: [Desk]) -> Rounds? {
  claim (result is none) == any desk in desks { not 0 <= @at(desk) + extra <= max_rounds }
  claim if result is some(added) {
    every desk: Desk {
      added.at(desk) == @at(desk) + if desks.has(desk) { extra } else { 0 }
    }
  }

  var rounds = self
  for desk in desks {
    rounds = rounds.setting(desk, try RoundCount.of(@at(desk) + extra))
  }

  rounds
}

pub fn Rounds.adding_up_to_last(self, extra: RoundCount, desks: [Desk]) -> Rounds {
  claim every desk: Desk {
    result.at(desk) == if desks.has(desk) { min(@at(desk) + extra, max_rounds) } else { @at(desk) }
  }

  var rounds = self
  for desk in desks {
    rounds = rounds.setting(desk, min(@at(desk) + extra, max_rounds))
  }

  rounds
}
