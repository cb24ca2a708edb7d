// The figures that sum up a match.
import ./rally { Rally, Side }
import ./rulebook
import ./score { Tally }

pub data Statistics {
  points: Tally = Tally {},
  lanes_run: Tally = Tally {},
  tweeners: Tally = Tally {},
}

pub fn Statistics.new(rallies: [Rally]) -> Statistics {
  claim are_figures_of(result, rallies, :human) and are_figures_of(result, rallies, :computer)

  var totals = Statistics {}
  for at, rally in rallies {
    invariant are_figures_of(totals, rallies[..at], :human)
    invariant are_figures_of(totals, rallies[..at], :computer)

    totals.points.add(rally.last_hitter(), 1)
    totals.add_shots(rally)
  }

  totals
}

// A run counts whether or not the ball was returned.
fn Statistics.add_shots(edit self, rally: Rally) {
  claim @points == old @points
  claim every side: Side {
    @lanes_run.get(side) == (old @lanes_run).get(side) + lanes_run_by(side, rally, rally.shots.size)
      and @tweeners.get(side)
        == (old @tweeners).get(side) + tweeners_by(side, rally, rally.shots.size)
  }

  for index, shot in rally.shots {
    invariant every side: Side {
      @lanes_run.get(side) == (old @lanes_run).get(side) + lanes_run_by(side, rally, index)
        and @tweeners.get(side) == (old @tweeners).get(side) + tweeners_by(side, rally, index)
    }

    @lanes_run.add(rally.hitter(index).other(), rally.run_for(index))
    if shot.stroke == :tweener { @tweeners.add(rally.hitter(index), 1) }
  }
}

spec fn are_figures_of(totals: Statistics, rallies: [Rally], side: Side) -> Bool {
  totals.points.get(side) == rallies.count(rally => rally.last_hitter() == side)
    and totals.lanes_run.get(side)
      == rallies.sum(rally => lanes_run_by(side, rally, rally.shots.size))
    and totals.tweeners.get(side)
      == rallies.sum(rally => tweeners_by(side, rally, rally.shots.size))
}

// These two count a rally's first `shots` shots.
spec fn lanes_run_by(side: Side, rally: Rally, shots: Int) -> Int {
  require 0 <= shots <= rally.shots.size

  range_list(0, shots)
    .sum(i => if rally.hitter(i) == side { 0 } else { rulebook.lanes_to_run(rally.shots[..i + 1]) })
}

spec fn tweeners_by(side: Side, rally: Rally, shots: Int) -> Int {
  require 0 <= shots <= rally.shots.size

  range_list(0, shots).count(i => rally.hitter(i) == side and rally.shots[i].stroke == :tweener)
}
