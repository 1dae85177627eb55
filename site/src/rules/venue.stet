// The grounds that a chick can hatch in.

pub table Venue | title: Str | roots: Int | stones: Int | seams: Int | damp_layers: Int
    | showers: Int {
  warm_slope  | "The Warm Slope" | 5 | 40 | 2 | 1 | 1
  black_beach | "Black Beach"    | 2 | 70 | 4 | 0 | 0
  fern_gully  | "Fern Gully"     | 9 | 26 | 1 | 4 | 3
}

pub table blurb(venue: Venue) -> Str {
  :warm_slope  => "The classic. Soft ash, a few roots, and a chance of a shower."
  :black_beach => "Dry and quick, with plenty of pumice and four seams of fine sand."
  :fern_gully  => "One for the purists. Damp layers, tangled roots and passing rain."
}
