// These are in blocks.
type Place = Int where 0 <= it <= 20
type Length = Int where 0 <= it <= 6

fn run_of(place: (Place, Length)) -> Run { Run { first: place.0, end: place.0 + place.1 } }

fn blocks_in(run: Run) -> List<Int> { List.filled_by(run.count(), at => run.first + at) }

fn is_among(at: Int, runs: [Run]) -> Bool { runs.any(run => run.first <= at < run.end) }

test "merged runs have the same blocks, and a gap between each two" (places: [(Place, Length); 4]) {
  runs = places.map(run_of)
  all = merged(runs)
  for at in 0..30 { expect is_among(at, all) == is_among(at, runs) }
  for at, run in all {
    expect run.count() > 0 and (at == 0 or all[at - 1].end < run.first)
  }
}

test "the pieces of a cut run cover it in order, and each is inside the other runs or outside" (
  first: Place,
  length: Place,
  places: [(Place, Length); 4],
) {
  (whole, runs) = (Run { first, end: first + 1 + length }, merged(places.map(run_of)))
  pieces = whole.cut(runs)
  expect pieces.flat_map(piece => blocks_in(piece.run)) == blocks_in(whole)
  for at, Piece { run, is_inside } in pieces {
    expect run.count() > 0 and blocks_in(run).all(block => is_among(block, runs) == is_inside)
    expect at == 0 or pieces[at - 1].is_inside != is_inside
  }
}
