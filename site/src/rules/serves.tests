import ./dictionary { all_words }
import ./word { Word }

fn count_changes(from: Word, to: Word) -> Int { [0, 1, 2, 3, 4].count(i => from[i] != to[i]) }

// `draw` would panic if it ran out of words, and no claim rules that out.
test "the word list has hundreds of serves to draw" {
  set_time_limit(120s)
  everyday = all_words.filter(entry => Level.rookie.knows(entry))
  var rng = random.new(1)
  for serve in draw(:human, 200, edit rng) {
    expect everyday.count(reply => count_changes(serve.ball().word, reply) == 1) >= 3
  }
}

test "the serves change from one point to the next" {
  var rng = random.new(1), served = Set<Word>()
  for _ in 0..20 { served.add(draw(:computer, 1, edit rng)[0].ball().word) }
  expect served.size >= 17
}
