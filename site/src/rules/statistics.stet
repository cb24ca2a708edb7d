// The figures that sum up a match.
import ./rally { Rally }
import ./score { Tally }

pub data Statistics {
  points: Tally = Tally {},
  lanes_run: Tally = Tally {},
  tweeners: Tally = Tally {},
}

// A run counts whether or not the ball was returned.
pub fn Statistics.new(rallies: [Rally]) -> Statistics {
  var totals = Statistics {}
  for rally in rallies {
    totals.points.add(rally.last_hitter(), 1)
    for index, shot in rally.shots {
      totals.lanes_run.add(rally.hitter(index).other(), rally.run_for(index))
      if shot.stroke == :tweener { totals.tweeners.add(rally.hitter(index), 1) }
    }
  }

  totals
}
