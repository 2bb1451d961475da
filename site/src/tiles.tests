const post = Limb { ribs: [Rib(0, 200, 46, 200), Rib(0, 100, 46, 100), Rib(0, 0, 46, 0)] }

expect post.point(0, 1) == Point(0, 100)
expect post.point(1, 2) == Point(46, 0)

test "small tiles cover a limb, and stay inside it" {
  tiles = post.tiling(1).shades.join("").replace("M", "").split('Z').list().filter(it => it != "")
  expect 32 <= tiles.size <= 68
  for tile in tiles {
    for corner in tile.words().list().filter_map(word => word.to_float()).chunks(2) {
      expect 0.0 <= corner[0] <= 46.0 and 0.0 <= corner[1] <= 200.0
    }
  }
}
