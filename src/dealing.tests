import ../share/board { polygons_from }

// Each way to give two students different targets from these.
pub fn deals_of(targets: [Target]) -> List<Targets> {
  targets.flat_map(first => {
    targets.filter(second => second != first).map(second => Targets { first, second })
  })
}

fn dealt_by_each_lot(polygons: Str, earlier: Targets) -> List<Targets> {
  List.filled_by(lot_count, lot => deal(polygons_from(polygons), earlier, Lot(lot)))
}

fn check_dealt_evenly(polygons: Str, earlier: Targets, pool: [Target]) {
  (dealt, wanted) = (dealt_by_each_lot(polygons, earlier), deals_of(pool))
  for targets in wanted {
    expect dealt.count(it => it == targets) * wanted.size == dealt.size
  }
}

const up_to_klein: List<Target> = [:sphere, :projective_plane, :torus, :klein_bottle]
const up_to_dyck = up_to_klein + [Target.dyck_surface]

// Some polygons, and the targets that they make. Every board that a new game allows makes one of
// these three sets.
const boards: List<(Text, List<Target>)> = [
  ("a b c d", up_to_klein),
  ("a b c, d e f", up_to_klein),
  ("a b, c d, e f g h", up_to_klein),
  ("a b c d e f", up_to_dyck),
  ("a b c, d e f, g h i, j k l", up_to_dyck),
  ("a b c d e f g h", Target.all),
  ("a b c d, e f g h, i j k l", Target.all),
]

test "each deal of two new targets that the polygons can make is equally likely" {
  for (polygons, possible) in boards.filter(board => board.1.size > 4) {
    for earlier in deals_of(possible) {
      fresh = possible.filter(target => not [earlier.first, earlier.second].has(target))
      check_dealt_evenly(polygons, earlier, fresh)
    }
  }
}

test "polygons that make only four targets deal evenly from all four" {
  for (polygons, possible) in boards.filter(board => board.1.size == 4) {
    for earlier in deals_of(possible) { check_dealt_evenly(polygons, earlier, possible) }
  }
}

test "a student who knows the earlier targets and their own can't tell the other" {
  for (polygons, possible) in boards {
    for earlier in deals_of(possible) {
      dealt = dealt_by_each_lot(polygons, earlier)
      for real in dealt {
        expect dealt.any(other => other.first == real.first and other.second != real.second)
        expect dealt.any(other => other.second == real.second and other.first != real.first)
      }
    }
  }
}

// This fails if a target is added without changing `lot_count`.
expect every size in 2..=Target.all.size { lot_count % (size * (size - 1)) == 0 }
