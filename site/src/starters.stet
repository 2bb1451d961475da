// The pictures that a new visitor finds already drilled, written as pattern.stet reads them. Each
// has at least as many holes of one width as of the next tighter one, so that every acorn can go in
// green and travel the whole chain.
import ./oak { Oak, Picture }
import ./pattern

pub const owl = """
  . . . . . . . . . . . . . . . . . . . . .
   . . . . r . . . . . . . . . . r . . . .
  . g . . r r . . . . . . . . . r r . . g .
   g g . . r r r r r r r r r r r r . . g g
  . g g . . r y y y r r r y y y r . . g g .
   . g . . r y b b y r r y b b y r . . g .
  g g . . r y b b b y r y b b b y r . . g g
   g g . . r y b b y r r y b b y r . . g g
  . g g . . r y y y r r r y y y r . . g g .
   . g . . r r r r r b b r r r r r . . g .
  g g . . . b r y y y b y y y r b . . . g g
   g g . . b r y y y y y y y y r b . . g g
  . g g . b r y y b y y y b y y r b . g g .
   . g . . b r y y y y y y y y r b . . g .
  . g g . b r r y y y b y y y r r b . g g .
   g g g . b r y b y y y y b y r b . g g g
  . . g g . b r y y y y y y y r b . g g . .
   . . g . . b r y y y y y y r b . . g . .
  . . . g g . . r r y y y r r . . g g . . .
   g g g g g g . . b . . b . . g g g g g g
  . g g g . g g g g g g g g g g g . g g g .
   . . . . . g g g . . . . g g g . . . . .
  . . . . . . g g . . . . . g g . . . . . .
  """

pub const sunflower = """
  . . . . . . . . . . y . . . . . . . . . .
   . . . . . . y . . y y . . y . . . . . .
  . . . . . . . y y . y . y y . . . . . . .
   . . . . . . y y y y y y y y . . . . . .
  . . . . y y . y y r r r y y . y y . . . .
   . . . . y y y r r r r r r y y y . . . .
  . . . . . . y r r b b b r r y . . . . . .
   . . . . y y r r b b b b r r y y . . . .
  . . . y y y y r b b b b b r y y y y . . .
   . . . . y y r r b b b b r r y y . . . .
  . . . . . . y r r b b b r r y . . . . . .
   . . . . y y y r r r r r r y y y . . . .
  . . . . y y . y y r r r y y . y y . . . .
   . . . . . . y y y y y y y y . . . . . .
  . . . . . . . y y . y . y y . . . . . . .
   . . . . . . y . . y y . . y . . . . . .
  . . g g . . . . . . y . . . . . . g g . .
   g g g g g g . . . g g . . . g g g g g g
  . g g g g g g g . . g . . g g g g g g g .
   . g g g g g g g . g g . g g g g g g g .
  . . g g g g g g g . g . g g g g g g g . .
   . . . g g g g g g g g g g g g g g . . .
  . . . . . . g g g . g . g g g . . . . . .
  """

pub fn oak_with(starter: Str) -> Oak {
  Oak(pattern.read(starter) else panic("a starter has a letter for every cell"))
}

pub fn first_oak() -> Oak { in_october(oak_with(owl).holes) }

// A visitor arrives on 15 October, when the picture is taking shape and the bird is busy.
pub fn in_october(picture: Picture) -> Oak {
  var tree = Oak(picture)
  for _ in 0..44 { _ = tree.pass_day_with_help() }

  tree
}
