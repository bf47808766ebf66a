// The queue of passages that could still be chosen. It gives out the one with the highest score, or
// the first in source order of those that tie. A score can only fall, so an old one is an upper
// bound, and few have to be worked out again for each choice.
part proofs/candidates

import ./coverage as coverages { Coverage }
import ./relevance { Focus }
import ./similarity { Link }

// A score ties with a higher one if it's at least this share of it. Scores that should be equal can
// differ in their seventh digit, since similarities are rounded and parts are added in different
// orders. The margin is half of one part in a million, so that a score that's higher by a whole
// part still wins after rounding.
const tying_share: F32 = 0.9999995

// The claims promise that a choice has at least this share of the best score, which is within one
// part in a million, with room for rounding. It isn't worked out from `tying_share`, so that a
// wider tie would break the proof.
const promised_share: F32 = 0.9999991

fn lowest_tie(score: F32) -> F32 {
  claim if score >= 0.0 { result <= score }

  score * tying_share
}

// This score is above an earlier rival's, and less than one part in a million below a later one's.
pub spec fn prevails(number: Int, score: F32, rival: Int, rival_score: F32) -> Bool {
  if rival < number { rival_score < score } else { score >= rival_score * promised_share }
}

// The relevant passages that aren't blocked and haven't yet been offered.
pub type Candidates {
  // The highest score when `tied` was last filled. No score can have risen above it since. It's
  // infinite until the passages have been scored.
  lead: F32,
  // The passages that may still tie with the lead, with the first in source order last. They're
  // gathered once, so that thousands of ties aren't searched again for each choice.
  tied: List<Size>,
  // The rest. Each has the score that it had when it was last looked at, which is at least its
  // score now, so only those near the top are looked at again.
  heap: Heap<Candidate>,
}
  claim is_heap(@heap.items(), is_better)
  claim is_descending(@tied)

spec fn is_descending(numbers: [Size]) -> Bool {
  every j in 0..numbers.size {
    every i in 0..j { numbers[i] >= numbers[j] }
  }
}

data Candidate { number: Size, score: F32 } where score >= 0.0

// A passage that isn't relevant is left out here as well as in `Coverage.new`. That only stops it
// from counting in a score, and it could still score well itself, by resembling relevant ones.
pub fn Candidates.new(focus: Focus, is_blocked: [Bool]) -> Candidates {
  claim every number: Size {
    result.has(number)
      == (number < is_blocked.size and focus.has(number) and not is_blocked[number])
  }

  claim every number: Size { result.is_at_least(number, F32.infinity()) }

  var unscored = List<Size>()
  for number in 0..is_blocked.size {
    if focus.is_relevant(number) and not is_blocked[number] { unscored.push(number) }
  }

  // A passage that has no score yet could have any, so its bound is infinite, and it may tie with
  // an infinite lead. None does, so the first `take_best` scores each once and moves it to the
  // heap. Starting them in the heap would cost each one an extra push and pop.
  unscored.reverse()
  Candidates { lead: F32.infinity(), tied: unscored, heap: Heap() }
}

pub spec fn Candidates.has(self, number: Int) -> Bool {
  @tied.any(each => each == number) or @heap.items().any(candidate => candidate.number == number)
}

// The passage isn't stored with a lower score than this, and it's only in the heap if it can't tie.
pub spec fn Candidates.is_at_least(self, number: Int, score: F32) -> Bool {
  (if @has(number) { @lead >= score }) and every candidate in @heap.items() {
    if candidate.number == number { score <= candidate.score < lowest_tie(@lead) }
  }
}

// No passage's stored score is below its score now.
pub spec fn Candidates.has_bounds(self, coverage: Coverage, links: [List<Link>]) -> Bool {
  every number, row in links { @is_at_least(number, coverage.score(row)) }
}

// The passage prevails over every candidate that would add something.
pub spec fn Candidates.are_beaten_by(
  self,
  best: Size,
  coverage: Coverage,
  links: [List<Link>],
) -> Bool {
  best < links.size and every number, row in links {
    if @has(number) and not coverage.covers(row) {
      prevails(best, coverage.score(links[best]), number, coverage.score(row))
    }
  }
}

// Removes the first passage that ties with the lead, and returns its number. When none does, the
// highest score becomes the lead. Returns none when no passage would add anything.
pub fn Candidates.take_best(edit self, coverage: Coverage, links: [List<Link>]) -> Size? {
  spec had_bounds = (old self).has_bounds(coverage, links)
  claim if had_bounds { @has_bounds(coverage, links) }
  claim if had_bounds and result is some(best) { (old self).are_beaten_by(best, coverage, links) }

  claim if result is some(best) { (old self).has(best) and not coverage.covers(links[best]) }
  claim every number: Size {
    if @has(number) { (old self).has(number) and result is not none }
  }

  // No other passage is dropped while it would add something.
  claim every number, row in links {
    if (old self).has(number) { @has(number) or result == number or coverage.covers(row) }
  }

  loop {
    invariant if had_bounds { @has_bounds(coverage, links) }
    invariant @remain_from(old self, none, coverage, links)

    if @take_tied(coverage, links) is some(number) { return number }
    leader = try @gather_ties(coverage, links)

    // The leader is usually the first, and its score needn't be worked out again.
    if @tied.last() == leader {
      proof ties_are_close(@lead, coverage, links)
      return @tied.pop()
    }
  }
}

// No candidate is new, and none is gone but the one that was taken and those that add nothing.
spec fn Candidates.remain_from(
  self,
  before: Candidates,
  taken: Size?,
  coverage: Coverage,
  links: [List<Link>],
) -> Bool {
  (every number: Size {
    if @has(number) { before.has(number) }
  })
    and every number, row in links {
      if before.has(number) { @has(number) or taken == number or coverage.covers(row) }
    }
}

// Removes the first passage that still ties with the lead. Those before it go back in the heap.
fn Candidates.take_tied(edit self, coverage: Coverage, links: [List<Link>]) -> Size? {
  spec had_bounds = (old self).has_bounds(coverage, links)
  claim if had_bounds { @has_bounds(coverage, links) }
  claim @remain_from(old self, result, coverage, links)
  claim if result is some(best) {
    (old self).has(best) and not coverage.covers(links[best])
  } else {
    @tied.is_empty()
  }

  claim if had_bounds and result is some(best) { (old self).are_beaten_by(best, coverage, links) }

  while @tied.pop() is some(number) {
    invariant is_heap(@heap.items(), is_better) and is_descending(@tied)
    invariant if had_bounds { @has_bounds(coverage, links) }
    invariant @remain_from(old self, none, coverage, links)

    score = coverage.score_if_any(links[number]) else continue
    if score >= lowest_tie(@lead) {
      proof ties_are_close(@lead, coverage, links)
      return number
    }

    @heap.push(Candidate { number, score }, is_better)
  }

  none
}

// Makes the highest score the lead, and moves the passages that may tie with it out of the heap.
// Returns the passage that has that score, or none when no passage would add anything.
fn Candidates.gather_ties(edit self, coverage: Coverage, links: [List<Link>]) -> Size? {
  proved require @tied.is_empty()
  claim if (old self).has_bounds(coverage, links) { @has_bounds(coverage, links) }
  claim @remain_from(old self, none, coverage, links)
  claim if result is some(leader) {
    leader < links.size
      and not coverage.covers(links[leader])
      and coverage.score(links[leader]) == @lead
  } else {
    every number: Size { not @has(number) }
  }

  leader = try @find_leader(coverage, links)
  spec before = self
  @lead = leader.score
  while @heap.peek() is some(next) and next.score >= lowest_tie(@lead) {
    invariant is_heap(@heap.items(), is_better)
    invariant every candidate in @heap.items() { before.heap.items().has(candidate) }
    invariant every number: Size { @has(number) == before.has(number) }

    @tied.push(next.number)
    @heap.pop(is_better)
  }

  @tied.sort()
  @tied.reverse()
  leader.number
}

// Brings scores up to date until the heap's first is, and returns that candidate without removing
// it. Those that add nothing are dropped.
fn Candidates.find_leader(edit self, coverage: Coverage, links: [List<Link>]) -> Candidate? {
  spec had_bounds = (old self).has_bounds(coverage, links)
  claim if had_bounds { @has_bounds(coverage, links) }
  claim @remain_from(old self, none, coverage, links) and @tied == old @tied
  claim if result is some(leader) {
    leader.number < links.size
      and not coverage.covers(links[leader.number])
      and coverage.score(links[leader.number]) == leader.score
      and every candidate in @heap.items() { candidate.score <= leader.score }
  } else {
    @heap.is_empty()
  }

  while @heap.peek() is some(top) {
    invariant is_heap(@heap.items(), is_better)
    invariant if had_bounds { @has_bounds(coverage, links) }
    invariant @remain_from(old self, none, coverage, links)

    found = coverage.score_if_any(links[top.number])
    if found == top.score { return top }
    number = top.number
    @heap.pop(is_better)
    if found is some(score) { @heap.push(Candidate { number, score }, is_better) }
  }

  none
}

// Equal scores can leave the heap in any order, since `tied` settles which is first.
fn is_better(a: Candidate, b: Candidate) -> Bool { a.score > b.score }
