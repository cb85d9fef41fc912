// A survey is the set of all that has arrived for one run. So it doesn't matter how often an
// observation is sent, or in what order.
import json { Json }
import ./observations { Observation, RunId }

// The observations are in the order that the crawler made them. That needn't be the order of their
// distances, since the cable can slip.
pub type Survey { pub readonly id: RunId, pub readonly observations: List<Observation> }
  claim every i in 1..@observations.size { @observations[i - 1].seq <= @observations[i].seq }

pub Survey is Json { is_saved = true }

pub fn Survey.new(id: RunId) -> Survey { Survey { id, observations: [] } }

pub fn Survey.add(edit self, arrived: [Observation]) {
  // Nothing is lost, made up or counted twice.
  claim every each: Observation {
    @observations.has(each) == ((old @observations).has(each) or arrived.has(each))
  }

  claim every each in @observations { @observations.count(other => other == each) == 1 }

  var all = Set.of(@observations)
  all.extend(arrived)
  @observations = all.keys().sorted_by(each => each.seq)
}

// Whether two different observations have the same number, as when a crawler restarts its count.
// Both are kept, since either may be a real crack.
pub fn Survey.is_disputed(self) -> Bool {
  claim result == @has_rival_observations()

  for i in 1..@observations.size {
    if @observations[i - 1].seq == @observations[i].seq { return true }
  }

  false
}

// Whether the run has ended, and all of it has arrived.
pub fn Survey.is_complete(self) -> Bool {
  last = @observations.last() else return false
  last.sight.ends_run() and @observations.chunks_by(each => each.seq).size == last.seq
}

pub spec fn Survey.has_rival_observations(self) -> Bool {
  any i, first in @observations {
    any j, second in @observations { i < j and first.seq == second.seq }
  }
}
