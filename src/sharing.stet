// Shares a correction among counters, in whole people.
//
// Changing a counter by n people costs weight * n * n, so its nth person costs weight * (2n - 1).
// The cheapest sharing takes the cheapest people, which is the Sainte-Laguë method. This searches
// for the price of the last one, so a large correction takes little longer than a small one.
import ./trips { Weight }

// A counter that can take up to `room` people of a correction.
pub data Taker { weight: Weight, room: Size }

// This stands for a counter that's left out of the sharing. Its weight makes no difference.
pub const takes_nothing = Taker { weight: 1, room: 0 }

// Returns how many people the counter takes, if none may cost more than `price`.
pub fn Taker.share_at(self, price: Size) -> Int {
  claim 0 <= result <= @room
  claim result == 0 or @weight * (2 * result - 1) <= price
  claim result == @room or price < @weight * (2 * result + 1)

  min(@room, (price / @weight + 1) / 2)
}

fn total_at(takers: [Taker], price: Size) -> Int { takers.sum(taker => taker.share_at(price)) }

// Returns the lowest price at which the counters take at least `people`.
fn clearing_price(people: Int, takers: [Taker]) -> Size {
  proved require 0 < people <= takers.sum(taker => taker.room)
  claim result > 0 and takers.sum(taker => taker.share_at(result - 1)) < people
  claim takers.sum(taker => taker.share_at(result)) >= people

  var low: Size = 0, high: Size = 1
  while total_at(takers, high) < people {
    decreases Int.max_value() - high

    low = high
    high *= 2
  }

  while high - low > 1 {
    middle = low + (high - low) / 2
    if total_at(takers, middle) < people { low = middle } else { high = middle }
  }

  high
}

// Returns each counter's share, or none if they haven't room. A tie goes to the later counter.
pub fn share_out(people: Size, takers: [Taker]) -> List<Int>? {
  claim (result is none) == (takers.sum(taker => taker.room) < people)
  claim if result is some(shares) {
    shares.size == takers.size
      and shares.sum() == people
      and every at, share in shares { 0 <= share <= takers[at].room }
  }

  // Moving a person from one counter's share to another's would never be cheaper.
  claim if result is some(shares) {
    every from in 0..takers.size {
      every to in 0..takers.size {
        if shares[from] > 0 and shares[to] < takers[to].room {
          takers[from].weight * (2 * shares[from] - 1) <= takers[to].weight * (2 * shares[to] + 1)
        }
      }
    }
  }

  if takers.sum(taker => taker.room) < people { return none }
  if people == 0 { return List.filled(takers.size, 0) }

  // Counters that tie at this price take too many between them, so the first ones give theirs up.
  price = clearing_price(people, takers)
  var surplus = total_at(takers, price) - people, shares = List<Int>()
  for at, taker in takers {
    invariant shares.size == at and surplus >= 0
    invariant shares.sum() + takers[at..].sum(each => each.share_at(price)) == people + surplus
    invariant surplus == 0
      or shares.sum() + takers[at..].sum(each => each.share_at(price - 1)) < people
    invariant every i, share in shares {
      takers[i].share_at(price - 1) <= share <= takers[i].share_at(price)
    }

    most = taker.share_at(price)
    given_up = min(surplus, most - taker.share_at(price - 1))
    shares.push(most - given_up)
    surplus -= given_up
  }

  shares
}
