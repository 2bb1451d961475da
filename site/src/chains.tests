import ./acorn { Acorn }
import ./starters

fn carry(picked: Int, from: Int, to: Int) -> Move {
  Move { acorn: Acorn { picked }, from: :hole(from), to: :hole(to) }
}

test "each chain is finished before the next begins" {
  fresh = Move { acorn: Acorn { picked: 40 }, from: :basket, to: :hole(2) }
  moves = [fresh, carry(20, 12, 11), carry(0, 1, 0), carry(0, 11, 10), carry(20, 2, 1)]
  expect in_chains(moves).filter_map(move => move.to.cell()) == [0, 1, 10, 11, 2]
}

test "all season, no acorn is taken to a hole before the last one has left it" {
  var tree = starters.first_oak()
  while not tree.acorns.is_empty() {
    var seen = copy tree.acorns
    for move in in_chains(tree.pass_day_with_help()) {
      if move.from is :hole(cell) { expect seen.swap_remove(cell) == move.acorn }
      if move.to is :hole(cell) {
        expect not seen.has(cell)
        seen[cell] = move.acorn
      }
    }

    expect seen == tree.acorns
  }
}
