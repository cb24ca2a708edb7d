// Choosing words to serve.
import random { Rng }
import ./dictionary { Level }
import ./rally { Rally, Side, fewest_serve_returns }

// Draws `count` different serves. The rules only ask for three legal returns, but three obscure
// ones would be an ace. So these are everyday words with everyday returns, which every level knows.
pub fn draw(server: Side, count: Int, edit rng: Rng) -> List<Rally> {
  claim every serve in result { Level.rookie.knows(serve.ball().word) }

  var candidates = dictionary.all_words.filter(word => Level.rookie.knows(word))
  var serves = List<Rally>()
  while serves.size < count {
    invariant every word in candidates { Level.rookie.knows(word) }
    invariant every drawn in serves { Level.rookie.knows(drawn.ball().word) }

    candidate = candidates.swap_remove(rng.below(candidates.size))
    serve = Rally.serve(server, candidate) else continue
    everyday_returns = serve.legal_returns().count(reply => Level.rookie.knows(reply))
    if everyday_returns >= fewest_serve_returns { serves.push(serve) }
  }

  serves
}
