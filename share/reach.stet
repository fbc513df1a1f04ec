// Whether a target can still be made. Sixty edges have far too many endings to try, so this works
// out the range of surfaces that each choice of open pieces could close into.
import ./board { Board }
import ./scoring { points }
import ./shapes { Shape, open_shapes }
import ./surface { Target }
import ./topology { Topology }

// Whether some further gluings would close one more piece that is the target.
pub fn is_within_reach(board: Board, target: Target) -> Bool {
  can_reach(open_shapes(board), target)
}

// Whether the move from `before` to `after` put the target out of reach without scoring it.
pub fn loses(before: Board, after: Board, target: Target) -> Bool {
  is_within_reach(before, target)
    and not is_within_reach(after, target)
    and points(Topology(after).pieces, target) == points(Topology(before).pieces, target)
}

fn can_reach(open: [Shape], target: Target) -> Bool {
  choices(open).any(chosen => can_close_as(chosen, target))
}

// Every way to choose one or more of these.
fn choices(open: [Shape]) -> List<List<Shape>> {
  var found = List<List<Shape>>()
  for shape in open {
    found += found.map(chosen => chosen + [shape])
    found.push([shape])
  }

  found
}

// Whether gluing up all the free edges of these pieces can make them into the target. The order of
// the gluings makes no difference, so let those that join the pieces come first. They give the
// connected sum, and each of the rest lowers its Euler characteristic by 0, 1 or 2.
fn can_close_as(chosen: [Shape], target: Target) -> Bool {
  rims = chosen.flat_map(shape => copy shape.rims)
  joins = chosen.size - 1
  edges_left = rims.sum() - 2 * joins
  if edges_left < 0 or is_odd(edges_left) { return false }
  drop = chosen.sum(shape => shape.capped.euler) - 2 * joins - target.euler

  // An even rim zips up for nothing. Odd ones have to be paired, which costs 2 unless a join does
  // it.
  paired_by_joins = max(chosen.count(shape => shape.rims.any(is_odd)) - 1, 0)
  least_drop = max(rims.count(is_odd) - 2 * paired_by_joins, 0)

  // Each gluing can cost 1 as a cross-cap, or 2 while there's another rim to bridge to.
  gluings_left = edges_left / 2
  most_drop = gluings_left + min(gluings_left, rims.size - joins - 1)

  // A piece stays one-sided once it is, and any gluing that costs something can make it so.
  is_one_sided = chosen.any(shape => shape.capped.is_one_sided)
  least_drop <= drop <= most_drop
    and if target.is_one_sided { is_one_sided or drop > 0 } else { not is_one_sided }
}

fn is_odd(number: Int) -> Bool { number % 2 == 1 }
