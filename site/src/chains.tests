import ./acorn { Acorn, PickingDay }
import ./oak { Oak, Picture }
import ./starters

fn carry(picked: Int, from: Int, to: Int) -> Move {
  Move { acorn: Acorn { picked }, from: :hole(from), to: :hole(to) }
}

test "each chain is finished before the next begins" {
  fresh = Move { acorn: Acorn { picked: 40 }, from: :basket, to: :hole(2) }
  moves = [fresh, carry(20, 12, 11), carry(0, 1, 0), carry(0, 11, 10), carry(20, 2, 1)]
  expect in_chains(moves).filter_map(move => move.to.cell()) == [0, 1, 10, 11, 2]
}

test "all season, no acorn is taken to a hole before the last one has left it" {
  expect_holes_are_free(starters.first_oak(), [])
}

test "nor is one in any other picture, whenever acorns are pressed by hand" (
  picture: Picture,
  pressing_days: List<PickingDay>,
) {
  expect_holes_are_free(Oak(picture), pressing_days)
}

fn expect_holes_are_free(take tree: Oak, pressing_days: [PickingDay]) {
  while tree.day < 200 {
    if pressing_days.any(day => day == tree.day) {
      for cell in tree.holes.keys() { _ = tree.press(cell) }
    }

    var seen = copy tree.acorns
    for move in in_chains(tree.pass_day_with_help()) {
      if move.from is :hole(cell) { expect seen.swap_remove(cell) == move.acorn }
      if move.to is :hole(cell) {
        expect not seen.has(cell)
        seen[cell] = move.acorn
      }
    }

    expect seen == tree.acorns
  }
}
