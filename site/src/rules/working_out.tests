// The tests' own working-out. It shares nothing with the code that it checks but the word list, or
// one slip could change both.
import ./dictionary { all_words }

pub fn changed_lanes(from: Str, to: Str) -> List<Int> {
  [0, 1, 2, 3, 4].filter(i => from[i] != to[i])
}

pub fn ordinary_returns(played: [Text]) -> List<Text> {
  ball = played[played.size - 1]
  all_words
    .map(entry => Text(entry))
    .filter(entry => changed_lanes(ball, entry).size == 1 and not played.has(entry))
}
