import ./helpers { oak_on, sketched }

test "a mark that's damaged, or that lies on a hole, is the only thing lost" {
  tree = oak_on(76, [:green, :brown])
  damaged = each(`[0,"gold"]`, `[472,"gold"]`, `[6,"pink"]`, `[5,"gold"]`, "null")
  text = json.encode(sketched(tree, [5, 6])).replace(`[6,"gold"]`, damaged)
  expect read_oak(text) == sketched(tree, [5])
}

test "whatever is in the sketch's place, the rest of the oak is read" {
  tree = oak_on(90, [:green, :brown])
  junk = each("null", "7", `"chalk"`, "[]", `{"id":7}`, `{"marks":{}}`, `{"id":"","id":""}`, "")
  text = json.encode(sketched(tree, [5]))
  expect read_oak(text.replace(`{"id":"id","marks":[[5,"gold"]]}`, junk)) == tree
}

test "wherever the chalk is garbled or cut short, the rest of the oak is read" (junk: Text) {
  tree = oak_on(90, [:green, :brown, :brown])
  text = json.encode(sketched(tree, [5, 6]))
  (_, some(chalk)) = text.cut_text(`"sketch":`) else panic("an oak is saved with its sketch")
  for at in text.size - chalk.size..text.size {
    for damaged in [Text(text[..at]), text[..at] + junk + text[at + 1..]] {
      found = read_oak(damaged) else panic("the oak was lost")
      expect (found.day, found.holes, found.acorns, found.ground)
        == (90, tree.holes, tree.acorns, tree.ground)
    }
  }
}
