// Decides which choice speaks for each passage that was left out.
import ./similarity { Link, is_row }

// Given each choice's links, returns the numbers of the passages that each one stands for, in
// order. A passage that isn't skipped goes to the choice that it's most strongly linked to, or the
// first of several. One that's linked to no choice goes to none.
pub fn attribute(choices: [[Link]], is_skipped: [Bool]) -> List<List<Size>> {
  spec are_rows = every links in choices { is_row(links, is_skipped.size) }
  claim result.size == choices.size
  claim if are_rows {
    every choice, numbers in result {
      every number: Size {
        numbers.has(number) == any link in choices[choice] {
          link.to == number and not is_skipped[number] and is_nearest(choices, choice, link)
        }
      }
    }
  }

  claim if are_rows {
    every numbers in result {
      every j in 0..numbers.size {
        every i in 0..j { numbers[i] < numbers[j] }
      }
    }
  }

  nearest = nearest_choices(choices, is_skipped.size)
  List.filled_by(choices.size, choice => {
    won = choices[choice].filter(link => nearest[link.to]?.choice == choice)
    won.map(link => Size(link.to)).filter(number => not is_skipped[number])
  })
}

// For each passage, the choice that it's most strongly linked to, or the first of several.
fn nearest_choices(choices: [[Link]], passage_count: Size) -> List<Nearest?> {
  claim result.size == passage_count
  claim if every links in choices { is_row(links, passage_count) } {
    every choice, links in choices {
      every link in links {
        (result[link.to]?.choice == choice) == is_nearest(choices, choice, link)
      }
    }
  }

  var nearest = List<Nearest?>.filled(passage_count, none)
  for choice, links in choices {
    invariant every number, entry in nearest {
      if entry is some(best) {
        best.choice < choice and any link in choices[best.choice] {
          link.to == number and link.strength == best.strength
        }
      }
    }

    invariant every earlier in 0..choice {
      every link in choices[earlier] {
        link.to < passage_count
          and nearest[link.to] is some(best)
          and beats(best.choice, best.strength, earlier, link.strength)
      }
    }

    for link in links {
      if nearest[link.to] is some(rival) and rival.strength >= link.strength { continue }
      nearest[link.to] = Nearest { choice, strength: link.strength }
    }
  }

  nearest
}

data Nearest { choice: Size, strength: F32 }

// No other choice has a stronger link to this link's passage, and no earlier one has one as strong.
pub spec fn is_nearest(choices: [[Link]], choice: Int, link: Link) -> Bool {
  every rival, links in choices {
    every other in links {
      if other.to == link.to { beats(choice, link.strength, rival, other.strength) }
    }
  }
}

// The stronger link wins, and a tie goes to the earlier choice.
spec fn beats(choice: Int, strength: F32, rival: Int, rival_strength: F32) -> Bool {
  strength > rival_strength or (strength == rival_strength and choice <= rival)
}
