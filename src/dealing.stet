// How a rematch's targets are drawn.
import ../share/board { Polygon }
import ../share/setting_out
import ../share/surface { Target }
import ./promises { may_be_dealt }
import ./state { Targets }

// Two to six targets can be dealt in 2, 6, 12, 20 or 30 ways. Each of those divides this, so a lot
// can be drawn before the polygons are known, and still favor no deal.
pub const lot_count = 60

pub type Lot = Int where 0 <= it < lot_count

pub fn deal(polygons: [Polygon], earlier: Targets, lot: Lot) -> Targets {
  claim may_be_dealt(polygons, earlier, result.first)
  claim may_be_dealt(polygons, earlier, result.second)

  var pool = pool_for(polygons, earlier)
  size = pool.size
  first = pool.remove(lot % size)
  Targets { first, second: pool[lot / size % (size - 1)] }
}

// The students know the earlier targets. So if leaving those out left only two, as on a square,
// each would know the other's new one.
fn pool_for(polygons: [Polygon], earlier: Targets) -> List<Target> {
  claim every target: Target {
    result.has(target) == may_be_dealt(polygons, earlier, target)
  }

  claim result.all_distinct(target => target)

  // Neither student can work out the other's target, on any polygons that a new game allows.
  claim if setting_out.keeps_targets_secret(polygons) { result.size >= 3 }

  possible = Target.all.filter(target => setting_out.can_make(polygons, target))
  fresh = possible.filter(target => target != earlier.first and target != earlier.second)
  if fresh.size > 2 { fresh } else { possible }
}
