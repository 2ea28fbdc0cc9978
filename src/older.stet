// Runs the operator's older correction, legacy/last_pier.py. older.py answers the port.
import glue
import tasks
import ./trips { Trip }

// The load on each crossing, which may be negative, and the position of the busiest crossing.
// `correct` checks the position, since a `where` couldn't tell the user what was wrong.
pub data Answer { loads: List<Int>, busiest: Int }

pub port LastPier {
  correct(boardings: [Int], departures: [Int]) readonly -> Answer fails glue.LibraryError
}

pub data Failure { reason: Text }

pub fn correct(trip: Trip) -> Answer {
  claim if succeeds { result.loads.size == trip.distances.size }
  claim if succeeds { 0 <= result.busiest < result.loads.size }

  // Python is given the trip's counts as they were read, with 0 for a missing one, and its answer
  // is passed on unchanged.
  claim before LastPier.correct(on, off) {
    on == trip.stops.map(stop => Int(stop.on.count else 0))
      and off == trip.stops.map(stop => Int(stop.off.count else 0))
  }

  // It's asked just once, so there's no other answer to choose.
  claim LastPier.correct.calls.size <= 1
  claim if succeeds {
    any LastPier.correct(_, _) returned given { given == result }
  }

  boardings = trip.stops.map(stop => Int(stop.on.recorded()))
  departures = trip.stops.map(stop => Int(stop.off.recorded()))

  // The call panics if Python's process ends, or if its answer has the wrong type.
  answer = tasks.isolated(() => LastPier.correct(boardings, departures)) catch e {
    reason: Text = match e {
      glue.LibraryError(raised) => raised.message
      tasks.StopReport(_) => "it crashed, or its answer couldn't be read"
    }

    fail Failure { reason }
  }

  if answer.loads.size != trip.distances.size {
    fail Failure { reason: "it didn't give one load for each crossing" }
  }

  if not (0 <= answer.busiest < answer.loads.size) {
    fail Failure { reason: "its busiest crossing isn't one of the trip's" }
  }

  answer
}
