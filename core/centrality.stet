// LexRank: a passage is central if the passages that resemble it are.
//
// Imagine a reader who keeps moving from a passage to one of its neighbors, more often to the more
// similar ones, and now and then jumps to any passage at all. A passage's rank is the share of the
// time that this reader spends on it.
import ./similarity { Link }

pub type Rank = F64 where 0.0 <= it <= 1.0

// How often the reader follows a link and doesn't jump, as in the LexRank paper.
const damping = 0.85

// The iteration stops once a step moves less than this much rank in all.
const tolerance = 1e-10

// Each step moves at most `damping` times as much as the last, so this many reach the tolerance.
const max_steps = 150

// Returns each passage's rank, given each one's links. The ranks are positive and add up to 1.
//
// A passage doesn't vote for itself. If it did, one that resembles nothing would keep all its rank,
// and be as central as the average passage of the main story.
pub fn ranks(links: [List<Link>]) -> List<Rank> {
  claim result.size == links.size

  count = links.size
  ones = List.filled(count, 1.0)
  degrees = List.filled_by(count, number => weighted_sum(links[number], ones, number))

  var current = List.filled(count, 1.0 / F64(count))
  for _ in 0..max_steps {
    next = step(links, degrees, current)
    var moved = 0.0
    for number, rank in next { moved += (rank - current[number]).abs() }
    current = next
    if moved < tolerance { break }
  }

  List.filled_by(count, number => Rank(current[number]))
}

// Moves the reader once. From a passage with no neighbors, the reader always jumps.
fn step(links: [List<Link>], degrees: [F64], current: [F64]) -> List<F64> {
  var votes = List.filled(links.size, 0.0), jumping = 1.0
  for number, degree in degrees {
    if degree == 0.0 { continue }
    votes[number] = damping * current[number] / degree
    jumping -= damping * current[number]
  }

  // Links run both ways, so a passage's own links say whose votes it gets.
  landing = jumping / F64(links.size)
  List.filled_by(links.size, number => landing + weighted_sum(links[number], votes, number))
}

// Adds up the values of a passage's neighbors, each times the strength of its link.
fn weighted_sum(links: [Link], values: [F64], own_number: Size) -> F64 {
  var total = 0.0
  for link in links {
    if link.to != own_number { total += F64(link.strength) * values[link.to] }
  }

  total
}
