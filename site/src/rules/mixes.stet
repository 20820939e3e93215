// The ways that further correction rounds can fall among the desks. A mix is kept as the rounds
// that picking it would give.
import ./city { Desk }
import ./project { Project }
import ./rounds { Rounds, max_rounds }
import ./wording { desk_round }

// The claims' own count of the rounds that a mix adds. It mustn't call `Rounds.total`.
pub spec fn added(picked: Rounds, mix: Rounds) -> Int {
  Desk.all.sum(desk => mix.at(desk) - picked.at(desk))
}

pub spec fn adds_at_most(project: Project, mix: Rounds, most: Int) -> Bool {
  project.rounds.is_at_most(mix) and added(project.rounds, mix) <= most and every desk: Desk {
    project.goes_to(desk) or mix.at(desk) == project.rounds.at(desk)
  }
}

// No `Rounds` has a desk past round 6, so that needs no saying here.
pub spec fn is_mix(project: Project, mix: Rounds) -> Bool {
  adds_at_most(project, mix, project.further_rounds)
}

// At the first desk where the two differ, this one has more rounds.
spec fn wins_tie(mix: Rounds, other: Rounds) -> Bool {
  any desk: Desk {
    mix.at(desk) > other.at(desk) and every earlier: Desk {
      if Int(earlier) < Int(desk) { mix.at(earlier) == other.at(earlier) }
    }
  }
}

pub spec fn is_smaller(picked: Rounds, mix: Rounds, other: Rounds) -> Bool {
  (ours, theirs) = (added(picked, mix), added(picked, other))
  ours < theirs or (ours == theirs and wins_tie(mix, other))
}

// Every mix once, from the smallest up.
pub fn all_mixes(project: Project) -> List<Rounds> {
  claim every mix: Rounds { result.has(mix) == is_mix(project, mix) }
  claim every later in 0..result.size {
    every earlier in 0..later { is_smaller(project.rounds, result[earlier], result[later]) }
  }

  desks = project.desks()
  var mixes = List<Rounds>()
  for count in 0..project.further_rounds + 1 {
    invariant every mix: Rounds {
      mixes.has(mix) == (is_mix(project, mix) and added(project.rounds, mix) < count)
    }

    mixes.append(spreads(project.rounds, desks, count))
  }

  mixes
}

spec fn is_spread(picked: Rounds, desks: [Desk], count: Int, mix: Rounds) -> Bool {
  picked.is_at_most(mix)
    and added(picked, mix) == count
    and every desk: Desk { desks.has(desk) or mix.at(desk) == picked.at(desk) }
}

// Each way to add just this many rounds among the desks, starting with the most at the first.
fn spreads(picked: Rounds, desks: [Desk], count: Int) -> List<Rounds> {
  proved require count >= 0
  proved require every later in 0..desks.size {
    every earlier in 0..later { Int(desks[earlier]) < Int(desks[later]) }
  }

  claim every mix: Rounds { result.has(mix) == is_spread(picked, desks, count, mix) }
  claim every later in 0..result.size {
    every earlier in 0..later { wins_tie(result[earlier], result[later]) }
  }

  if count == 0 { return [picked] }
  desk = desks.first() else return []
  now = picked.at(desk)
  var mixes = List<Rounds>()
  for extra in reverse 0..min(count, max_rounds - now) + 1 {
    invariant every mix: Rounds {
      mixes.has(mix) == (is_spread(picked, desks, count, mix) and mix.at(desk) >= now + extra)
    }

    mixes.append(spreads(picked.setting(desk, now + extra), desks[1..], count - extra))
  }

  mixes
}

pub fn mix_name(picked: Rounds, mix: Rounds) -> Text {
  raised = Desk.all.filter(desk => mix.at(desk) > picked.at(desk))
  raised.map(desk => desk_round(desk, mix.at(desk))).join(" + ")
}
