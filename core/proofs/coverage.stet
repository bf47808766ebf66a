// Why a score that was worked out earlier is still an upper bound.
part of coverage

// Seeing more never raises a score, however its sum rounds.
pub proof fn scores_only_fall(before: Coverage, after: Coverage, links: [Link]) {
  require before.levels.size == after.levels.size, identical(before.worths, after.worths)
  require every number, level in before.levels { level <= after.levels[number] }
  decreases links.size
  claim after.newly_covered(links) <= before.newly_covered(links)
  claim after.score(links) <= before.score(links)

  if links.last() is some(last) and last.to < before.worths.size and last.to < before.levels.size {
    rest = links[..links.size - 1]
    scores_only_fall(before, after, rest)

    // The last link rises less above a higher level, and so the sum is no greater.
    rise_falls(last.strength, before.levels[last.to], after.levels[last.to])
    sum_falls(
      before.newly_covered(rest),
      after.newly_covered(rest),
      before.worths[last.to],
      rise(last.strength, before.levels[last.to]),
      rise(last.strength, after.levels[last.to]),
    )
  }
}

proof fn rise_falls(strength: F32, low: F32, high: F32) {
  require 0.0 <= strength <= 1.0, 0.0 <= low <= high <= 1.0
  claim 0.0 <= rise(strength, high) <= rise(strength, low) <= 1.0
}

proof fn sum_falls(high_sum: F64, low_sum: F64, worth: F64, high: F64, low: F64) {
  require 0.0 <= low_sum <= high_sum, 0.0 <= worth <= 1.0, 0.0 <= low <= high <= 1.0
  claim low_sum + worth * low <= high_sum + worth * high
  prove high_sum + worth * low <= high_sum + worth * high
}
