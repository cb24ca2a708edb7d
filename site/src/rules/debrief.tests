import ./samples { ball_of }

// Each return's word, lane from 1, run and replies.
fn listed(words: Str) -> Text {
  list_returns(ball_of(words).rally)
    .map(entry => "{entry.shot.word} {entry.shot.lane + 1} {entry.run} {entry.replies}")
    .join(", ")
}

test "the fewest replies come first, then the longest run, and then the alphabet" {
  expect listed("leaks leaps")
    == "leapt 5 2 2, neaps 1 2 3, leafs 4 1 4, reaps 1 2 5, heaps 1 2 8, leads 4 1 8, leans 4 1 9"
  expect listed("prime prize pride bride") == "rebid 1 3 2, bribe 4 0 2, brine 4 0 5"
  expect listed("mouth") == "month 3 0 0, youth 1 2 1, south 1 2 3"
}
