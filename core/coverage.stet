// Works out how much a passage would add to what the reader has seen.
//
// A passage is covered as far as it resembles the most similar one that the reader has seen. A
// candidate's gain is how much it would raise the coverage of each passage that it's linked to,
// itself included, weighted by that passage's rank. With a question, each rank is first multiplied
// by its passage's relevance.
//
// Rank alone won't do as a score. Every group of linked passages keeps rank in proportion to its
// size, so a sentence that fifty reports repeat ranks no higher than one that two do.
part proofs/coverage

import ./centrality { Rank }
import ./relevance { Relevance }
import ./similarity { Link, beats }

// Unrelated passages are often about this similar, through one word in common. Every passage starts
// out covered this far, or hundreds of such accidents would outweigh a story that every report
// tells.
const chance_similarity: F32 = 0.1

pub type Coverage { pub readonly levels: List<F32> }
  claim every level in @levels { chance_similarity <= level <= 1.0 }

// A passage that isn't relevant starts out fully covered, so that resembling it adds nothing.
pub fn Coverage.new(relevances: [Relevance]) -> Coverage {
  Coverage {
    levels: relevances.map(relevance => if relevance > 0.0 { chance_similarity } else { 1.0 }),
  }
}

// Records that the reader has seen a passage with these links.
pub fn Coverage.add(edit self, links: [Link]) {
  claim @levels.size == old @levels.size and @covers(links)
  claim every number, level in @levels {
    level == (old @levels)[number]
      or (level > (old @levels)[number]
        and links.any(link => link.to == number and link.strength == level))
  }

  for link in links { @levels[link.to] = max(@levels[link.to], link.strength) }
}

// Each passage that these links lead to is already covered at least as far as they'd cover it.
pub spec fn Coverage.covers(self, links: [Link]) -> Bool {
  every link in links { link.to < @levels.size and link.strength <= @levels[link.to] }
}

// The gain of a passage with these links, or none if it would cover nothing further. A gain can
// only fall as more is seen. It's rounded to an F32 so that equal gains tie, whatever order their
// parts were added in.
fn Coverage.gain(self, links: [Link], ranks: [Rank]) -> F32? {
  claim (result is none) == @covers(links)
  claim if result is some(gain) { gain == @score(links, ranks) }

  if links.all(link => link.strength <= @levels[link.to]) { return none }

  var gain = 0.0
  for at, link in links {
    invariant identical(gain, @newly_covered(links[..at], ranks))

    gain += ranks[link.to] * max(F64(link.strength) - F64(@levels[link.to]), 0.0)
  }

  F32(gain)
}

// What a passage with these links would add, to seven digits.
pub spec fn Coverage.score(self, links: [Link], ranks: [Rank]) -> F32 {
  claim result >= 0.0

  F32(@newly_covered(links, ranks))
}

// The sum of each linked passage's rank, times how far the link would raise its level.
spec fn Coverage.newly_covered(self, links: [Link], ranks: [Rank]) -> F64 {
  claim result >= 0.0

  last = links.last() else return 0.0
  if last.to >= ranks.size or last.to >= @levels.size { return 0.0 }
  @newly_covered(links[..links.size - 1], ranks)
    + ranks[last.to] * rise(last.strength, @levels[last.to])
}

spec fn rise(strength: F32, level: F32) -> F64 { max(F64(strength) - F64(level), 0.0) }

// The relevant passages that aren't blocked and haven't yet been offered. Each has the gain that it
// had when it was last looked at, which is at least its gain now, so only those near the top are
// looked at again.
pub type Candidates { heap: Heap<Candidate> }
  claim is_heap(@heap.items(), is_better)

data Candidate { number: Size, gain: F32 } where gain >= 0.0

pub fn Candidates.new(relevances: [Relevance], is_blocked: [Bool]) -> Candidates {
  require is_blocked.size == relevances.size
  claim every number: Size {
    result.has(number)
      == (number < relevances.size and relevances[number] > 0.0 and not is_blocked[number])
  }

  claim every number: Size { result.is_at_least(number, F32.infinity()) }

  var unscored = List<Candidate>()
  for number, relevance in relevances {
    if relevance > 0.0 and not is_blocked[number] {
      unscored.push(Candidate { number, gain: F32.infinity() })
    }
  }

  Candidates { heap: Heap.of(unscored, is_better) }
}

pub spec fn Candidates.has(self, number: Int) -> Bool {
  @heap.items().any(candidate => candidate.number == number)
}

// The passage isn't stored with a lower gain than this.
pub spec fn Candidates.is_at_least(self, number: Int, gain: F32) -> Bool {
  every candidate in @heap.items() {
    if candidate.number == number { candidate.gain >= gain }
  }
}

// No passage's stored gain is below its score now.
pub spec fn Candidates.has_bounds(
  self,
  coverage: Coverage,
  links: [List<Link>],
  ranks: [Rank],
) -> Bool {
  every number, row in links { @is_at_least(number, coverage.score(row, ranks)) }
}

// Removes the passage with the highest gain, or the first of several, and returns its number.
// Returns none when no passage would add anything.
pub fn Candidates.take_best(
  edit self,
  coverage: Coverage,
  links: [List<Link>],
  ranks: [Rank],
) -> Size? {
  spec had_bounds = (old self).has_bounds(coverage, links, ranks)
  claim if had_bounds { @has_bounds(coverage, links, ranks) }
  claim if had_bounds and result is some(best) {
    every number, row in links {
      if (old self).has(number) and not coverage.covers(row) {
        beats(best, coverage.score(links[best], ranks), number, coverage.score(row, ranks))
      }
    }
  }

  claim if result is some(best) { (old self).has(best) and not coverage.covers(links[best]) }
  claim every number: Size {
    if @has(number) { (old self).has(number) and result is not none }
  }

  // No other passage is dropped while it would add something.
  claim every number, row in links {
    if (old self).has(number) { @has(number) or result == number or coverage.covers(row) }
  }

  while @heap.pop(is_better) is some(top) {
    invariant is_heap(@heap.items(), is_better)
    invariant if had_bounds { @has_bounds(coverage, links, ranks) }
    invariant every number: Size {
      if @has(number) { (old self).has(number) }
    }

    invariant every number, row in links {
      if (old self).has(number) { @has(number) or coverage.covers(row) }
    }

    gain = coverage.gain(links[top.number], ranks) else continue
    if gain == top.gain { return top.number }
    @heap.push(Candidate { number: top.number, gain }, is_better)
  }

  none
}

fn is_better(a: Candidate, b: Candidate) -> Bool {
  a.gain > b.gain or (a.gain == b.gain and a.number < b.number)
}
