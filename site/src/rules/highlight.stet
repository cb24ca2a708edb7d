// Which rally is the best.
import ./rally { Rally }

pub fn count_tweeners(rally: Rally) -> Int { rally.shots.count(shot => shot.stroke == :tweener) }

// Each shot counts one, and a shot between the legs counts three.
pub fn merit(rally: Rally) -> Int {
  claim result == length_of(rally)

  rally.shots.size + 2 * count_tweeners(rally)
}

spec fn length_of(rally: Rally) -> Int {
  rally.shots.sum(shot => if shot.stroke == :tweener { 3 } else { 1 })
}

// A tie leaves the earlier rally as the best.
pub fn beats(rally: Rally, best: Rally?) -> Bool {
  claim result == not (best is some(other) and length_of(other) >= length_of(rally))

  if best is some(earlier) { merit(rally) > merit(earlier) } else { true }
}

pub fn best_of(rallies: [Rally]) -> Rally? {
  claim is_best_of(result, rallies)

  var best: Rally? = none
  for rally in rallies {
    if beats(rally, best) { best = rally }
  }

  best
}

pub spec fn is_best_of(choice: Rally?, rallies: [Rally]) -> Bool {
  best = choice else return rallies.size == 0
  is_first_so_long = any at in 0..rallies.size {
    rallies[at] == best and every earlier in 0..at { length_of(rallies[earlier]) < length_of(best) }
  }

  is_first_so_long and every rally in rallies { length_of(rally) <= length_of(best) }
}
