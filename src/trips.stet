// A trip as it was counted.

// This is far more than any boat carries. It keeps the arithmetic exact, and it catches a counter
// that reports a fault as a huge number.
pub type Count = Int where 0 <= it <= 1_000_000
pub type Capacity = Count where it >= 1

pub type Distance = Decimal(3)
pub type Kilometers = Distance where 0 <= it <= 40_000

// A counter with twice the weight takes half as much of a correction, and an exact one takes none.
pub type Weight = Int where 1 <= it <= 100
pub type Reliability = weighted(Weight) | exact

pub Reliability is Shown, FromText {
  misfit = "must be a whole number from 1 to 100, or the word exact"

  fn text(self) -> Text {
    match self {
      :weighted(weight) => "{weight}"
      :exact => "exact"
    }
  }

  fn read(text: Str) -> Reliability? {
    if text == "exact" { return :exact }
    :weighted(try Weight.of(try text.to_int()))
  }
}

// What one counter reported at one stop. A dead counter's count is missing.
pub data Reading { count: Count?, reliability: Reliability }

// Returns how many people the counter recorded, which is nobody if it was dead.
pub fn Reading.recorded(self) -> Count {
  claim if @count is some(given) { result == given } else { result == 0 }

  @count else 0
}

// The number is the count that was given, or else none was.
pub spec fn agrees(reading: Reading, people: Int) -> Bool {
  if reading.count is some(given) { people == given } else { true }
}

// What it costs to correct a reading to `people`. An exact one can't be changed, so it has no cost,
// and a missing one is filled for nothing.
pub spec fn cost_of(reading: Reading, people: Int) -> Int {
  count = reading.count else return 0
  :weighted(weight) = reading.reliability else return 0
  weight * (people - count) * (people - count)
}

// How many people are invented by correcting a reading to `people`, where its counter saw nobody.
pub spec fn invented_by(reading: Reading, people: Int) -> Int {
  if reading.count == 0 { people } else { 0 }
}

// People get off before others get on. A head count is taken after both, as the boat leaves.
pub data Stop { pier: Text, off: Reading, on: Reading, head_count: Count? = none }

// This keeps the arithmetic exact too. Its largest sum is of the room that each counter has for a
// whole trip's difference, which is at most about max_stops² times the largest Count.
pub const max_stops = 250_000

// Crossing i goes from stop i to stop i + 1.
pub data Trip { name: Text, capacity: Capacity, stops: List<Stop>, distances: List<Kilometers> }
  where 2 <= stops.size <= max_stops and distances.size == stops.size - 1
