// Works out what the comparison says about all of the trips together.
import ./comparison { Comparison }

// These leave out contradictory trips, so that both versions cover the same ones.
pub data Totals {
  balanced: Int = 0,
  older_meters: i128 = 0,
  newer_meters: i128 = 0,
  busiest_moves: Int = 0,
  negative_older_load: Int = 0,
}

pub fn totals(comparisons: [Comparison]) -> Totals {
  claim result.balanced == comparisons.count(each => each.newer is :corrected(_))
  claim result.older_meters == comparisons.sum(each => {
    if each.newer is :corrected(_) { each.older.passenger_meters } else { 0 }
  })

  claim result.newer_meters == comparisons.sum(each => {
    if each.newer is :corrected(newer) { newer.lowest.passenger_meters } else { 0 }
  })

  claim result.busiest_moves == comparisons.count(each => {
    each.newer is :corrected(newer) and newer.lowest.busiest != each.older.busiest
  })

  claim result.negative_older_load == comparisons.count(each => {
    each.newer is :corrected(_) and not each.older.loads.all(load => load >= 0)
  })

  var sums = Totals {}
  for compared in comparisons {
    :corrected(newer) = compared.newer else continue
    sums.balanced += 1
    sums.older_meters += compared.older.passenger_meters
    sums.newer_meters += newer.lowest.passenger_meters
    if newer.lowest.busiest != compared.older.busiest { sums.busiest_moves += 1 }
    if compared.older.loads.any(load => load < 0) { sums.negative_older_load += 1 }
  }

  sums
}
