// Decides which choice speaks for each passage that was left out.
import ./similarity { Link }

// Given each choice's links, returns the numbers of the passages that each one stands for, in
// order. A passage that isn't included goes to the choice that it's most strongly linked to, or the
// first of several. One that's linked to no choice goes to none.
pub fn attribute(choices: [[Link]], is_included: [Bool]) -> List<List<Size>> {
  var nearest = List<Nearest?>.filled(is_included.size, none)
  for choice, links in choices {
    for link in links {
      if nearest[link.to] is some(rival) and rival.strength >= link.strength { continue }
      nearest[link.to] = Nearest { choice, strength: link.strength }
    }
  }

  List.filled_by(choices.size, choice => {
    won = choices[choice].filter(link => nearest[link.to]?.choice == choice)
    won.map(link => Size(link.to)).filter(number => not is_included[number])
  })
}

data Nearest { choice: Size, strength: F32 }
