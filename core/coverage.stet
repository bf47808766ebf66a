// Works out how much a passage would add to what the reader has seen.
//
// A passage is covered as far as it resembles the most similar one that the reader has seen. A
// candidate's gain is how much it would raise the coverage of each passage that it's linked to,
// itself included, weighted by that passage's rank.
//
// Rank alone won't do as a score. Every group of linked passages keeps rank in proportion to its
// size, so a sentence that fifty reports repeat ranks no higher than one that two do.
import ./similarity { Link }

// Unrelated passages are often about this similar, through one word in common. Every passage starts
// out covered this far, or hundreds of such accidents would outweigh a story that every report
// tells.
const chance_similarity: F32 = 0.1

pub type Coverage { levels: List<F32> }

pub fn Coverage.new(passage_count: Size) -> Coverage {
  Coverage { levels: List.filled(passage_count, chance_similarity) }
}

// Records that the reader has seen a passage with these links.
pub fn Coverage.add(edit self, links: [Link]) {
  for link in links { @levels[link.to] = max(@levels[link.to], link.strength) }
}

// The gain of a passage with these links, which can only fall as more is seen. It's rounded to an
// F32 so that equal gains tie, whatever order their parts were added in.
pub fn Coverage.gain(self, links: [Link], ranks: [F64]) -> F32 {
  var gain = 0.0
  for link in links {
    gain += ranks[link.to] * max(F64(link.strength) - F64(@levels[link.to]), 0.0)
  }

  F32(gain)
}

// The passages that haven't yet been offered. Each has the gain that it had when it was last looked
// at, which is at least its gain now, so only those near the top are ever looked at again.
pub type Candidates { heap: Heap<Candidate> }

data Candidate { number: Size, gain: F32 }

pub fn Candidates.new(passage_count: Size) -> Candidates {
  unscored = List.filled_by(passage_count, number => Candidate { number, gain: F32.infinity() })
  Candidates { heap: Heap.of(unscored, is_better) }
}

// Removes the passage with the highest gain, or the first of several, and returns its number.
// Returns none when no passage would add anything.
pub fn Candidates.take_best(edit self, gain_of: fn(Size) -> F32) -> Size? {
  while @heap.pop(is_better) is some(top) {
    gain = gain_of(top.number)
    if gain == 0.0 { continue }
    if gain == top.gain { return top.number }
    @heap.push(Candidate { number: top.number, gain }, is_better)
  }

  none
}

fn is_better(a: Candidate, b: Candidate) -> Bool {
  a.gain > b.gain or (a.gain == b.gain and a.number < b.number)
}
