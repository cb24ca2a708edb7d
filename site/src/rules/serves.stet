// Choosing words to serve.
import random { Rng }
import ./dictionary { Level }
import ./rally { Rally, Side, fewest_serve_returns }
import ./rulebook

// Draws `count` different serves. The rules only ask for three legal returns, but three obscure
// ones would be an ace. So these are everyday words with everyday returns, which every level knows.
pub fn draw(server: Side, count: Size, edit rng: Rng) -> List<Rally> {
  claim result.size == count and are_everyday_serves(result, server)

  var candidates = dictionary.all_words.filter(word => Level.rookie.knows(word))
  var serves = List<Rally>()
  while serves.size < count {
    invariant every word in candidates { Level.rookie.knows(word) }
    invariant serves.size <= count and are_everyday_serves(serves, server)

    candidate = candidates.swap_remove(rng.below(candidates.size))

    // The word list has no repeats, but with this the proof needn't know that.
    if serves.any(drawn => drawn.ball().word == candidate) { continue }
    serve = Rally.serve(server, candidate) else continue
    everyday_returns = serve.legal_returns().count(reply => Level.rookie.knows(reply))
    if everyday_returns >= fewest_serve_returns { serves.push(serve) }
  }

  serves
}

pub spec fn are_everyday_serves(serves: [Rally], server: Side) -> Bool {
  every later in 0..serves.size {
    is_everyday_serve(serves[later], server)
      and every earlier in 0..later { serves[earlier].shots[0].word != serves[later].shots[0].word }
  }
}

pub spec fn is_everyday_serve(serve: Rally, server: Side) -> Bool {
  serve.server == server
    and serve.shots.size == 1
    and Level.rookie.knows(serve.shots[0].word)
    and rulebook.legal_returns(serve.shots).count(reply => Level.rookie.knows(reply)) >= 3
}
