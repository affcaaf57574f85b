// Picks the alloys that some method finds stable or nearly so, and ranks those of all pairs
// together.
import ./disagreement { Comparison }
import ./formula { Formula }
import ./hull
import ./stability { Verdict }
import ./survey { Survey }
import ./units { Nanoelectronvolts, Percent }

pub data Criteria {
  max_distance: Nanoelectronvolts,
  min_platinum: Percent = 0,
  max_platinum: Percent = 100,
  vote_by_name: Bool = false,  // Whether methods with the same name share one vote.
}

fn Criteria.admits(self, composition: Formula) -> Bool {
  @min_platinum <= hull.platinum_share(composition) <= @max_platinum
}

// Whether a method is for a composition, given the verdict from its own line.
pub fn Criteria.is_met_by(self, own: Verdict) -> Bool { own.distance() <= @max_distance }

pub data Support { votes_for: Size, votes: Size }

fn Support.votes_against(self) -> Int { @votes - @votes_for }

// Counts the votes on a composition, given the verdict of each method that measured it.
fn Criteria.support(self, by_method: [Verdict]) -> Support {
  claim if not @vote_by_name {
    result.votes == by_method.size
      and result.votes_for == by_method.count(own => own.distance() <= @max_distance)
  }

  spec by_name = @votes_by_name(by_method)
  claim if @vote_by_name {
    result.votes == by_name.size and result.votes_for == by_name.values().count(is_for => is_for)
  }

  if not @vote_by_name {
    return Support { votes_for: by_method.count(own => @is_met_by(own)), votes: by_method.size }
  }

  votes = @votes_by_name(by_method)
  Support { votes_for: votes.count((_, is_for) => is_for), votes: votes.size }
}

// Returns whether each name is for the composition, which takes all of its methods.
fn Criteria.votes_by_name(self, by_method: [Verdict]) -> Map<Text, Bool> {
  // The names that vote are those of the methods that measured it, and a Map has each just once.
  claim every name: Text {
    result.has(name) == any own in by_method { own.lowest.method.name == name }
  }

  // A vote is never for an alloy that a method of that name is against, and is only against if one
  // is.
  claim every name, is_for in result {
    is_for == not any own in by_method {
      own.lowest.method.name == name and own.distance() > @max_distance
    }
  }

  claim if by_method.all_distinct(own => own.lowest.method.name) {
    result.values() == by_method.map(own => own.distance() <= @max_distance)
  }

  var votes = Map<Text, Bool>()
  for own in by_method {
    edit is_for = votes.get_or_insert(own.lowest.method.name, true)
    is_for = is_for and @is_met_by(own)
  }

  votes
}

// If no name is in both databases, voting by name changes no alloy's support.
pub proof fn unshared_names_change_nothing(criteria: Criteria, by_method: [Verdict]) {
  // `disagreement.compare` gives each method one verdict.
  require by_method.all_distinct(own => own.lowest.method)
  require every one in by_method {
    every other in by_method {
      one.lowest.method.database == other.lowest.method.database
        or one.lowest.method.name != other.lowest.method.name
    }
  }

  claim Criteria { ..criteria, vote_by_name: true }.support(by_method)
    == Criteria { ..criteria, vote_by_name: false }.support(by_method)
}

pub data Candidate {
  pair: read Survey,
  comparison: read Comparison,
  support: Support,
  worst_distance: Nanoelectronvolts,  // By any method's own line.
}

pub fn Candidate.composition(self) -> Formula { @comparison.combined.composition() }

// Returns the listed alloys, best first.
pub fn rank(pairs: [Survey], criteria: Criteria) -> List<Candidate> {
  // No alloy that qualifies is left out, and none is listed twice.
  claim every pair in pairs {
    every comparison in pair.comparisons {
      if qualifies(comparison, criteria) { is_listed(comparison, pair, result) }
    }
  }

  claim result.size == pairs.sum(pair => pair.comparisons.count(each => qualifies(each, criteria)))

  // Whatever the limits, a listed alloy has the very comparison that its pair's report is made
  // from.
  claim every candidate in result {
    pairs.has(candidate.pair)
      and candidate.pair.comparisons.has(candidate.comparison)
      and qualifies(candidate.comparison, criteria)
      and candidate.support == criteria.support(candidate.comparison.by_method)
  }

  var listed = List<Candidate>()
  for pair in pairs {
    for comparison in pair.comparisons {
      if not criteria.admits(comparison.combined.composition()) { continue }

      // One method is enough, even if its name's vote goes the other way.
      if not comparison.by_method.any(own => criteria.is_met_by(own)) { continue }

      support = criteria.support(comparison.by_method)
      worst_distance = comparison.by_method.map(own => own.distance()).max()
        else panic("some method calculated it")
      listed.push(Candidate { pair, comparison, support, worst_distance })
    }
  }

  listed.sort_with((a, b) => a.comes_before(b))
  listed
}

spec fn qualifies(comparison: Comparison, criteria: Criteria) -> Bool {
  share = hull.platinum_share(comparison.combined.composition())
  not (share < criteria.min_platinum or share > criteria.max_platinum)
    and any own in comparison.by_method { own.distance() <= criteria.max_distance }
}

spec fn is_listed(comparison: Comparison, pair: Survey, listed: [Candidate]) -> Bool {
  any candidate in listed {
    candidate.pair == pair and candidate.comparison == comparison
  }
}

fn Candidate.comes_before(self, other: Candidate) -> Bool {
  if @standing() != other.standing() { return @standing() < other.standing() }

  // Cross-multiplying compares the shares of platinum exactly.
  (own, others) = (@composition(), other.composition())
  (own.platinum * others.atoms(), @pair.partner[..])
    < (others.platinum * own.atoms(), other.pair.partner[..])
}

// Lower is better.
fn Candidate.standing(self) -> (Int, Int, Nanoelectronvolts) {
  (@support.votes_against(), -@support.votes_for, @worst_distance)
}
