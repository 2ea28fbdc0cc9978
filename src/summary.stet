// Works out what the comparison says about all of the trips together.
import ./comparison { Comparison }

// These leave out contradictory trips, so that both versions cover the same ones.
pub data Totals {
  balanced: Int = 0,
  old_meters: i128 = 0,
  new_meters: i128 = 0,
  busiest_moves: Int = 0,
  negative_old_load: Int = 0,
}

pub fn totals(comparisons: [Comparison]) -> Totals {
  claim result.balanced == comparisons.count(each => each.after is :corrected(_, _, _))
  claim result.old_meters == comparisons.sum(each => {
    if each.after is :corrected(_, _, _) { each.before.passenger_meters } else { 0 }
  })

  claim result.new_meters == comparisons.sum(each => {
    if each.after is :corrected(newer, _, _) { newer.passenger_meters } else { 0 }
  })

  claim result.busiest_moves == comparisons.count(each => {
    each.after is :corrected(newer, _, _) and newer.busiest != each.before.busiest
  })

  claim result.negative_old_load == comparisons.count(each => {
    each.after is :corrected(_, _, _) and not each.before.loads.all(load => load >= 0)
  })

  var sums = Totals {}
  for compared in comparisons {
    :corrected(after, _, _) = compared.after else continue
    sums.balanced += 1
    sums.old_meters += compared.before.passenger_meters
    sums.new_meters += after.passenger_meters
    if after.busiest != compared.before.busiest { sums.busiest_moves += 1 }
    if compared.before.loads.any(load => load < 0) { sums.negative_old_load += 1 }
  }

  sums
}
