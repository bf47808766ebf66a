// Works out how much a passage would add to what the reader has seen.
//
// A passage is covered as far as it resembles the most similar one that the reader has seen. A
// candidate's score is how much it would raise the coverage of each passage that it's linked to,
// itself included, times that passage's worth. A passage's worth is its rank, which a question
// multiplies by its relevance.
//
// Rank alone won't do as a score. Every group of linked passages keeps rank in proportion to its
// size, so a sentence that fifty reports repeat ranks no higher than one that two do.
part proofs/coverage

import ./centrality { Rank }
import ./relevance { Focus, Worth }
import ./similarity { Link }

// Unrelated passages are often about this similar, through one word in common. Every passage starts
// out covered this far, or hundreds of such accidents would outweigh a story that every report
// tells.
const chance_similarity: F32 = 0.1

// For each passage, how far it's covered, and what covering it is worth.
pub type Coverage { pub readonly levels: List<F32>, pub readonly worths: List<Worth> }
  claim every level in @levels { chance_similarity <= level <= 1.0 }

// A passage that isn't relevant starts out fully covered, so that resembling it adds nothing. Its
// worth of 0 isn't enough for that. Whether a candidate adds something goes by the levels, since a
// faint score can round to 0 too. So one that only raised such a passage's level would be chosen.
pub fn Coverage.new(ranks: [Rank], focus: Focus) -> Coverage {
  levels = match focus {
    :everything => List.filled(ranks.size, chance_similarity)
    :question(relevances) =>
      relevances.map(each => if each > 0.0 { chance_similarity } else { 1.0 })
  }

  Coverage { levels, worths: focus.worths(ranks) }
}

// Records that the reader has seen a passage with these links.
pub fn Coverage.add(edit self, links: [Link]) {
  claim @levels.size == old @levels.size and @covers(links)
  claim identical(@worths, old @worths)
  claim every number, level in @levels {
    level == (old @levels)[number]
      or (level > (old @levels)[number]
        and links.any(link => link.to == number and link.strength == level))
  }

  for link in links { @levels[link.to] = max(@levels[link.to], link.strength) }
}

// Each passage that these links lead to is already covered at least as far as they'd cover it.
pub spec fn Coverage.covers(self, links: [Link]) -> Bool {
  every link in links { link.to < @levels.size and link.strength <= @levels[link.to] }
}

// The score of a passage with these links, or none if it would cover nothing further. A score can
// only fall as more is seen.
pub fn Coverage.score_if_any(self, links: [Link]) -> F32? {
  claim (result is none) == @covers(links)
  claim if result is some(score) { score == @score(links) }

  if links.all(link => link.strength <= @levels[link.to]) { return none }

  var total = 0.0
  for at, link in links {
    invariant identical(total, @newly_covered(links[..at]))

    total += @worths[link.to] * max(F64(link.strength) - F64(@levels[link.to]), 0.0)
  }

  F32(total)
}

// What a passage with these links would add, to seven digits.
pub spec fn Coverage.score(self, links: [Link]) -> F32 {
  claim result >= 0.0

  F32(@newly_covered(links))
}

// The sum of each linked passage's worth, times how far the link would raise its level.
spec fn Coverage.newly_covered(self, links: [Link]) -> F64 {
  claim result >= 0.0

  last = links.last() else return 0.0
  if last.to >= @worths.size or last.to >= @levels.size { return 0.0 }
  @newly_covered(links[..links.size - 1]) + @worths[last.to] * rise(last.strength, @levels[last.to])
}

spec fn rise(strength: F32, level: F32) -> F64 { max(F64(strength) - F64(level), 0.0) }
