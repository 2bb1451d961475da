import ./acorn { Acorn }
import ./ground { Spot }

const hop = Move { acorn: Acorn { picked: 0 }, from: :hole(0), to: :hole(7) }
const fall = Move { ..hop, from: :hole(1), to: :ground(Spot { below: 1, order: 0 }) }
const fresh = Move { ..hop, from: :basket, to: :hole(0) }

test "an acorn rattles until the bird reaches it, and is then carried to its new hole" {
  var bird = Woodpecker()
  bird.add(chore_for(hop))

  // The hole is 272 units from the perch, which takes 0.49 seconds. The next 210 take 0.4.
  expect bird.advance(0.45).is_empty()
  expect bird.rattling() == [hop] and bird.carried() is none and bird.faces_left
  expect bird.advance(0.1).is_empty()
  expect bird.rattling().is_empty() and bird.carried() == hop and not bird.faces_left
  expect bird.advance(0.4) == [:landed(hop)]
  expect bird.beak == center_of(7) and bird.is_done()
  _ = bird.advance(2.1)
  expect bird.pose() == :perched
}

test "holes are drilled in order, ahead of the moves that haven't begun" {
  var bird = Woodpecker()
  for chore in [chore_for(hop), chore_for(fall), :drill(30), :drill(31)] { bird.add(chore) }

  expect bird.chores == [:carry(hop), :drill(30), :drill(31), :let_fall(fall)]
}

test "every chore is done once, however the frames fall" (milliseconds: List<u8>) {
  var bird = Woodpecker(), events = List<Event>()
  for chore in [:drill(30), chore_for(hop), chore_for(fall), chore_for(fresh)] { bird.add(chore) }
  for gap in milliseconds { events += bird.advance(F64(gap) / 1000.0) }
  while not bird.is_done() { events += bird.advance(1.0) }

  expect events == [:knocked(30), :landed(hop), :landed(fall), :landed(fresh)]
}
