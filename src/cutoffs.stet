// Checks the pay runs' cutoffs.
import zone
import ./clock_times { minute_of, moment_of }
import ./input { Invalid, PayRun }

// Returns the minute of each run's cutoff.
pub fn read_all(runs: [PayRun], time_zone: zone.Zone) -> List<Int> {
  claim if succeeds {
    result.size == runs.size and every at, run in runs {
      run.cutoff.moment_in(time_zone) is some(moment) and moment.micros() == result[at] * 60_000_000
    }
  }

  claim if succeeds {
    every next in 1..result.size { result[next - 1] < result[next] }
  }

  var found = List<Int>(), ids = Set<Text>()
  for at, run in runs {
    if ids.has(run.id) {
      fail Invalid { place: "pay_runs[{at}].id", problem: :repeated_id }
    }

    ids.add(run.id)
    place = "pay_runs[{at}].cutoff"
    moment = run.cutoff.moment_in(time_zone) else fail Invalid { place, problem: :unclear_time }
    cutoff = minute_of(moment)
    if moment_of(cutoff) != moment { fail Invalid { place, problem: :partial_cutoff } }
    if found.last() is some(previous) and cutoff <= previous {
      fail Invalid { place, problem: :not_later }
    }

    found.push(cutoff)
  }

  found
}
