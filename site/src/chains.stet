// Puts a day's moves in the order that one bird could make them.
import ./oak { Move }

// A move is followed by the one that fills the hole it freed, and so on until that chain ends.
// Acorns from the basket come last, so that the bird only has to fly down once.
pub fn in_chains(moves: [Move]) -> List<Move> {
  claim is_permutation(result, moves)

  // An acorn can only be waiting for an older one, so the oldest that's left is free to go.
  var waiting = moves.sorted_by(move => (move.from == :basket, move.acorn.picked))
  var ordered = List<Move>(), next = 0
  while not waiting.is_empty() {
    invariant is_permutation(ordered + waiting, moves)

    move = waiting.remove(next)
    next = waiting.find_where(other => other.to == move.from and other.from != :basket) else 0
    ordered.push(move)
  }

  ordered
}
