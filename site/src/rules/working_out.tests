// The tests' own working-out. It shares nothing with the code that it checks but the word list, or
// one slip could change both.
import ./dictionary { all_words }

pub fn changed_lanes(from: Str, to: Str) -> List<Int> {
  [0, 1, 2, 3, 4].filter(i => from[i] != to[i])
}

pub fn count_changes(from: Str, to: Str) -> Int { changed_lanes(from, to).size }

// How many lanes the return of a serve makes the server run from the middle.
pub fn first_return_run(played: [Text]) -> Int {
  (changed_lanes(played[0], played[1])[0] - 2).abs()
}

pub fn ordinary_returns(played: [Text]) -> List<Text> {
  ball = played[played.size - 1]
  all_words
    .map(entry => Text(entry))
    .filter(entry => count_changes(ball, entry) == 1 and not played.has(entry))
}
