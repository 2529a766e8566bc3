// Works out what each of one version's changes took away, where their shifts may overlap.
//
// When several days become nights, each night overlaps the next day's handover, so the first move
// loses more minutes than it gains and the last gains more, though no shift's length changed. Such
// a cluster goes by its shifts, as long as those account for all of its changed minutes.
import graph { UnionFind }
import ./changes { Change }
import ./minutes { MinuteSet }

// Counts one kind of minute for a change: how many fewer its new shift has than its old one, and
// how many it lost and gained.
pub data Loss { by_shifts: Int, lost: Int, gained: Int }

// Returns how many of each paid change's lost minutes weren't replaced, or if it's negative, how
// many of its gained minutes replace none. `counts` and `cluster_of` have an item for each change,
// and the first `paid` are the paid ones.
pub fn net(counts: [Loss], cluster_of: [Size], paid: Size) -> List<Int> {
  claim result.size == paid and every at, loss in counts {
    at >= paid or result[at] == loss.by_shifts or result[at] == loss.lost - loss.gained
  }

  var unexplained = List.filled(cluster_of.size, 0), fits = List.filled(cluster_of.size, true)
  for at, loss in counts {
    unexplained[cluster_of[at]] += loss.lost - loss.gained - loss.by_shifts
    if at < paid and not -loss.gained <= loss.by_shifts <= loss.lost {
      fits[cluster_of[at]] = false
    }
  }

  List.filled_by(paid, at => {
    loss = counts[at]
    if fits[cluster_of[at]] and unexplained[cluster_of[at]] == 0 {
      loss.by_shifts
    } else {
      loss.lost - loss.gained
    }
  })
}

// Returns the position of the first change in each one's cluster. Changes are in one cluster if
// their shifts overlap or touch, or have only `rostered` minutes between them.
pub fn clusters(all: [Change], rostered: MinuteSet) -> List<Size> {
  shifts = all.map(change => [change.before, change.after].filter_map(shift => shift))
  blocks = MinuteSet.of(rostered.spans + shifts.flat_map(own => own)).spans
  var joined = UnionFind.new(), first_in = Map<Size, Size>()
  for at, own in shifts {
    for shift in own {
      block = blocks.partition_point(span => span.end <= shift.start)
      _ = joined.union(first_in.get_or_insert(block, at), at)
    }
  }

  List.filled_by(all.size, at => joined.find(at))
}
