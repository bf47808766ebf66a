# lexrank
A Stet package that picks the passages that best represent one or more documents, within a length budget and with the earlier passages that they depend on. You split and tokenize the text, so it suits any language and any unit of length.

Add it to a program with `stet add PATH/TO/THIS/FOLDER local/lexrank`.

```stet
import local/lexrank { Corpus, Passage }

fn sentence(text: Str, take depends_on: List<Size> = []) -> Passage {
  tokens = text.words().map(word => word.lower_ascii())
  Passage { text, length: tokens.size, tokens, depends_on }
}

fn main() {
  corpus = Corpus([
    [sentence("The old dam broke"), sentence("It flooded Elm Valley", depends_on: [0])],
    [sentence("Water flooded Elm Valley overnight"), sentence("Schools are shut")],
    [sentence("Elm Valley is flooded and without power")],
  ])

  extract = corpus.summarize(budget: 8)
  for excerpt in extract.excerpts { Console.print(excerpt.passage.text) }
  for choice in extract.choices {
    Console.print("{choice.place} stands for {choice.stands_for.size} others")
  }
}
```
```text
The old dam broke
It flooded Elm Valley
Place { document: 0, passage: 1 } stands for 2 others
```

demo/main.stet goes further, with stop words, pronouns and a follow-up summary. Run it with `stet run demo/main.stet`.

## Calls
| Call | What it does |
|-|-|
| `Corpus(documents, options)` | Links and ranks the passages. It fails with `BadDependency` if one depends on anything but an earlier passage of its document. |
| `corpus.summarize(budget, already_read, question, withheld)` | Returns an `Extract`. `already_read` is optional, and has the tokens of each passage that the reader has seen, here or elsewhere. `question` is optional too, and so is `withheld`, the places of passages to keep out. |
| `corpus.relevant_to(question)` | Lists the passages that are relevant to a question, in source order, each with its `place` and `relevance`. |
| `corpus.rank(place)` | Returns a passage's LexRank. The ranks add up to 1. |
| `corpus.near_duplicates(place)` | Lists the passages that are too similar to this one. |
| `corpus.with_copies(place)` | Lists this passage and its copies, in source order, to pass as `withheld`. |
| `corpus.has(place)` | Says whether a place exists, which the last three calls require, as `withheld` does. |

An `Extract` has the `excerpts` to show, in source order, their total `length`, and the `choices`, best first. Each choice has its `place`, the `context` that it brought in, and the passages that it `stands_for`.

| Option | Default | Meaning |
|-|-|-|
| `linked` | 0.1 | Passages that are at least this similar are linked. |
| `too_similar` | 0.5 | A passage isn't chosen if it's at least this similar to one in the extract. |
| `weights` | none | Your own weights for tokens, in place of their rarity. |

## Asking a question
A summary tells what the reports say most. Give it a `Question` to hear what they say about one thing. One corpus answers any number of them, and none changes it.

```stet
import local/lexrank { Corpus, Passage, Question }

fn tokenize(text: Str) -> List<Text> { text.words().map(word => word.lower_ascii()) }

fn sentence(text: Str, take depends_on: List<Size> = []) -> Passage {
  tokens = tokenize(text)
  Passage { text, length: tokens.size, tokens, depends_on }
}

fn main() {
  corpus = Corpus([
    [sentence("The old dam broke"), sentence("Schools are shut")],
    [sentence("The dam broke overnight")],
    [sentence("Inspectors came in March"), sentence("They saw cracks", depends_on: [0])],
  ])

  question = Question { tokens: tokenize("inspectors") }
  for excerpt in corpus.summarize(budget: 20, question: question).excerpts {
    Console.print(excerpt.passage.text)
  }

  for each in corpus.relevant_to(question) {
    Console.print("{each.place} has relevance {each.relevance}")
  }
}
```
```text
Inspectors came in March
They saw cracks
Place { document: 2, passage: 0 } has relevance 0.5
Place { document: 2, passage: 1 } has relevance 0.25
```

- A passage's *match* is its similarity to the question, which is weighed just as something already read is. Any match above 0 counts, whatever `linked` is.
- Its *relevance* is its own match, or half the best match among all that it depends on, directly or not, whichever is greater.
- It's *relevant* if that's above 0 and at least the question's `least_relevance`, which is from 0 to 1, and 0 by default.
- Only relevant passages are chosen or stood for. In a score, each counts for its rank times its relevance, and the others count for nothing. Context comes in whether or not it's relevant.
- The extract stops when no relevant passage that adds something could go in, however much budget is left. If it's empty, `relevant_to` tells you whether nobody mentions the thing. A question with no tokens makes nothing relevant.

A question has these limits:
- **Tokens match exactly,** so "patent" misses "patents".
  - *Remedy:* stem the passages and the question in the same way, or put each form in the question.
  - *Cost:* each form that a passage lacks weakens its match, so keep `least_relevance` low.
- **A stop word in the question makes nearly everything relevant,** since any match counts.
  - *Remedy:* drop stop words from the question, or give them a weight of 0.
  - *Cost:* you need a list of them. Your own weights also replace the rarity of every other token.
- **A bare heading can match better than any sentence.** "Patents" matches "patents" fully, and says nothing.
  - *Remedy:* join a heading to its first sentence, or give it no tokens.
  - *Cost:* you have to find the headings. One with no tokens passes no relevance to the passages that depend on it.

## Withholding passages
If you may read a passage but not reprint it, list its place in `withheld`. It stays out of the extract, but still counts toward its story, which is then told in someone else's words. Each call can withhold different passages, and none changes the corpus.

```stet
import local/lexrank { Corpus, Document, Passage, Place }

fn report(text: Str) -> Document {
  [Passage { text, length: 1, tokens: text.words().map(word => word.lower_ascii()) }]
}

fn show(corpus: Corpus, withheld: [Place]) {
  extract = corpus.summarize(budget: 1, withheld: withheld)
  for excerpt in extract.excerpts {
    Console.print("Report {excerpt.place.document}: {excerpt.passage.text}")
  }
}

fn main() {
  corpus = Corpus([
    report("Schools are shut"),
    report("The old dam broke on Monday"),
    report("Officials say the old dam broke on Monday"),
    report("The old dam gave way"),
  ])

  wire = Place { document: 1, passage: 0 }
  show(corpus, [])
  show(corpus, [wire])
  show(corpus, corpus.with_copies(wire))
}
```
```text
Report 1: The old dam broke on Monday
Report 2: Officials say the old dam broke on Monday
Report 3: The old dam gave way
```

- A withheld passage is never in the extract, even as context. So **a passage that depends on it, directly or not, can't go in either.** The best passage that can is chosen instead, and if none can, the extract is empty.
- Both kinds still count in other passages' scores, and a choice stands for them as for any passage outside the extract. Neither counts as read or included, so they discount nothing, and nothing is refused for being like them.
- **You withhold a place, and not its words,** so a copy elsewhere can still go in. To keep the words out, withhold `corpus.with_copies(place)`, as above. For several passages, join their lists.
- `with_copies` lists each passage that has the same text, or that has all this one's tokens, in order, with nothing between them. Weights play no part, so a token of weight 0 counts like any other. A passage with no tokens is matched by its text alone.
- It lists a lot for a passage of one or two common tokens. And give your passages their `text`, since all those without one have the same text.
- **A copy that was changed in the middle isn't caught.** Nor is one that was cut short, or split between two passages.
- Adding `corpus.near_duplicates(place)` to the list catches only some of those. **It can miss every copy when many short reports carry the passage,** since the words that they share then weigh little. It also withholds any rewording that's too similar, so the story may go untold.
- The order of the places doesn't matter, and nor do repeats. One that doesn't exist panics, so test it with `corpus.has` if you aren't sure.
- It works with a question, with what was read and with any weights, and changes no rank, near-duplicate or relevance.

## Weighing tokens yourself
By default, a token weighs less the more passages have it. That fades stop words, but it also fades a story that nearly every passage tells, and the passages alone can't say which is which. So give your own weights if your reports are short and mostly say the same, if you have better weights from a larger body of text, or if how alike two passages are mustn't depend on the rest.

```stet
import local/lexrank { Corpus, Document, Options, Passage, Weights }

fn report(text: Str) -> Document {
  [Passage { text, length: 1, tokens: text.words().map(word => word.lower_ascii()) }]
}

fn show(title: Str, corpus: Corpus) {
  choices = corpus.summarize(budget: 3).choices
  Console.print("{title}, the choices stand for {choices.map(choice => choice.stands_for.size)}")
}

fn main() {
  reports = List.filled_by(200, gauge => report("The river is over the dam at gauge {gauge}"))
  show("By rarity", Corpus(reports))

  // Stop words are ignored, and all other tokens weigh the same.
  weights = Weights { tokens: Map.of_pairs([("the", 0.0), ("is", 0.0), ("at", 0.0)]), others: 1.0 }
  show("With weights", Corpus(reports, Options { weights }))
}
```
```text
By rarity, the choices stand for [0, 0, 0]
With weights, the choices stand for [199]
```

- `tokens` is a `Map<Text, Weight>`, and `others` is the weight of every token that isn't in it. They default to an empty table and 1, so `Weights {}` gives equal weights.
- A token's weight in a passage is its count times your weight. That goes for `already_read` too, even for a token that no document has.
- A token of weight 0 is ignored. A passage with only such tokens is treated like one with none: it's linked to nothing and never chosen, but can come in as context. Passages come back with all their tokens.
- A `Weight` is 0, or from 0.000001 to 1,000,000. To test a number first, use `Weight.of(number)`, which is none for any other.
- Similarities are kept to seven digits. So two passages can count as copies if they differ only in a token that weighs 10,000 times less than one they share.

## How it chooses
1. Similarity is the cosine of TF-IDF vectors, or of vectors of your own weights. Tokens are compared exactly, and results are best if you fold their case and drop stop words.
2. Ranks come from a random walk over the links, weighted by similarity, with a damping of 0.85.
3. A passage's score is the rank of itself and of those linked to it, each weighted by how much better it resembles them than anything chosen or read does.
4. The best passage that fits with its dependencies is chosen, and scores are discounted again, until nothing more can be added. This is greedy, so another set of passages may fill the budget better.
5. A tie goes to the first passage in source order, so put the source that you prefer first. Rounding can set equal scores slightly apart, so a tie has a margin of half a part in a million. A score that's higher by more than one part in a million wins.

**Rounding could still split a true tie, by rare chance.** That takes a third passage whose score puts the edge of the margin just between the two, or scores that are made of tiny differences between similarities, which are kept to only seven digits. Which of two choices stands for a passage that's equally like both also goes by those seven digits.

Building a corpus takes time in proportion to the square of the number of passages, and 8 bytes for each link in each direction. On synthetic prose, 10,000 passages took 0.2 s, and 50,000 took 4 s. A summary then took at most about a tenth of that, so keep the corpus if you want several. If most passages are linked to each other, a summary can take longer than the corpus did, and 10,000 passages need 800 MB.

A question takes about as long as a summary, or less if few passages are relevant, though it reads every list of dependencies once. A chain of dependencies is followed as far as the budget reaches, or until it meets a passage that didn't fit. On one of 50,000, a summary took 0.03 s at most, with a question or without. The slow case is a chain whose scores rise steadily toward its end, where each passage follows it afresh. That took 0.1 s with room for 100 passages, and 13 s with room for 25,000.

Withholding adds one pass over the passages and the places that you list, and reads the lists of dependencies that follow a withheld passage in its document. That took 2 ms at most on 50,000 passages, even with each listed ten times, and 8 ms on 4.5 million dependencies, where a summary took from 1 ms to 0.2 s. A summary with much withheld is quicker, since it has fewer passages to try. But it can meet the slow case above, if the withheld passage would have used up the room: on a rising chain of 20,000 with room for half, that took 3 s, against 5 ms with nothing withheld.

`with_copies` reads each passage once, which took 0.2 ms on 10,000. The slow case is a huge passage that repeats itself, where a match can run long at every token. Looking for 10,000 of one token and then another, in 100,000 of the first, took 4 s.

## Where it hides news
Tokens alone can't settle what's a repeat. So an extract can leave out news with no warning, and `stands_for` doesn't mean "agrees with". Know these limits before you rely on one.

- **Word order and meaning are ignored, so a choice can hide its opposite and stand for it.** "The water is safe to drink" stands for "the water is not safe to drink", at any budget.
  - *Remedy:* raise `too_similar`. At 0.95, both are chosen.
  - *Cost:* rewordings get in too, and use up the budget. The opposite is still stood for if there's no room for it, or if the two are so long that one word leaves them 0.95 alike.
- **What you've read hides the same tokens in any order,** and so does a choice. Having read "smith beat jones", you're never shown "jones beat smith".
  - *Remedy:* make each pair of neighboring words a token too, in the passages and in what was read. To keep both in one extract, also raise `too_similar` to 0.95.
  - *Cost:* there are nearly twice as many tokens, and rewordings are less alike, so a story can be told twice. Put each pair between its words, as in `["smith", "smith beat", "beat"]`. If the pairs come last, `with_copies` misses a copy inside a longer passage.
- **Passages are compared without their context, so the same words about two people count as a repeat.** "He admitted it", about Smith, stands for the same words about Jones, which are left out.
  - *Remedy:* give each the token of the person's name in place of "he", and raise `too_similar` to 0.95. It takes both. The passages' texts needn't change.
  - *Cost:* you have to work out whom each pronoun means, and rewordings get in, as above.
- **A passage that's too similar to its own context is never chosen, even if it's the only answer to your question.** If "when that elm valley dam broke on monday four died" depends on "the elm valley dam broke on monday", asking about "died" gives an empty extract. `relevant_to` still lists the answer.
  - *Remedy:* raise `too_similar`. At 0.95, the answer is chosen, with its context.
  - *Cost:* rewordings get in, as above, and the extract says much of the context twice. An answer that only adds a word to a long context is still barred.

## Where it chooses badly
These were all measured on synthetic reports.

- **Short reports that nearly all say the same.** By default their common words weigh as little as stop words, so what differs decides. Of fifty reports of three passages each, a story that all told in half the same words was left out for one that three told. Of 200 sentences that differed in one token of eleven, several were chosen. And a sentence that all fifty had, and that was read with one word more, came ahead of an unread story.
  - *Remedy:* give equal weights.
  - *Cost:* you have to drop the stop words or set them to 0. With them left in, filler led at fifty reports of only 10 passages. Even with the fifty commonest words at 0, it led at 200, which is sooner than by default.
- **Very large corpora.** Chance resemblances add up, so a passage of common words can beat a story, and stand for hundreds that it has little to do with. On fifty reports with their stop words, stories led at 200 passages each, and filler at 400. Without the fifty commonest words, stories led at 800, and filler at 2,000.
  - *Remedy:* raise `linked`. At 0.3, stories led even at 800 passages with their stop words. That's with the default weights: with equal ones and fifty stop words at 0, filler still led at 200.
  - *Cost:* loose paraphrases are lost. A passage that's less similar than `linked` adds nothing to a story's score, and the story doesn't stand for it.
- **Boilerplate.** Every copy of a passage counts, even within one document, so a footer that one report has 51 times beats a sentence that all of fifty have.
  - *Remedy:* drop headers and footers, or give them no tokens.
  - *Cost:* you have to find them yourself.

## What's proved
The proofs cover what's done with the similarities and ranks, and not that those numbers are right, which is only tested. So "too similar", "linked", "relevant" and "score" below all go by the numbers as they're computed.

The rules hold with any weights or none, with a question or without, and whatever is withheld. With no question, every passage is relevant, with a relevance of 1. The claims are in lexrank.stet, and the terms that they use are in terms.stet.

For every call of `summarize` that returns:
- The excerpts' lengths add up to the extract's `length`, which is within the budget.
- Each excerpt is an unchanged passage of your documents. They're in source order, and none appears twice.
- Every passage that an excerpt depends on is an excerpt too.
- No excerpt is from a place that you withheld. The same words can still come from another place.
- If you withheld all that `with_copies` lists for a passage, no excerpt has that passage's text. If it has tokens, no excerpt has them all in a row.
- The excerpts are exactly the choices and their context. A choice's context is exactly the passages that it depends on, directly or not, which weren't already in when it was chosen.
- No choice is too similar, by your `too_similar`, to its own context or to anything that was already in. Context itself can repeat what's in.
- Every choice has a token that you haven't set to 0, and doesn't repeat, token for token, something that was read or was already in.
- Each choice is relevant, adds something to what was read and included, and scores within one part in a million of the best of the relevant passages that could go in next. In a score, a relevant passage counts for its rank times its relevance, even if it's withheld, and any other for nothing.
- Each earlier passage that could go in next has a lower score than the choice, so of scores that come out the same to seven digits, the first wins. That the first also wins when rounding has set equal scores apart is only tested.
- The extract doesn't stop early. Each relevant passage that's left out is withheld, depends on one that is, doesn't fit with its dependencies, is too similar to one of them or to an excerpt, or adds nothing to what was read and included.
- If nothing was read, the extract isn't empty as long as some relevant passage fits, depends on nothing, isn't withheld and has a token that you haven't set to 0. The proof assumes that such a passage's similarity to itself is 1, which is only tested.
- A choice stands for exactly the relevant passages outside the extract, withheld or not, whose strongest link to a choice is to that one. A tie goes to the earlier choice, so none is under two.
- With a question, nothing is chosen or stood for unless it, or something that it depends on, has one of the question's tokens that you haven't set to 0. This is proved of the tokens themselves, and doesn't take the similarities on trust.

A relevance is exactly the greater of the passage's match and half the best match among all that it depends on. `relevant_to` lists exactly the relevant passages, in source order, each with its relevance. Neither it nor `summarize` can change the corpus, since both only read it.

`Corpus` keeps your documents and options as they are, and fails exactly when a dependency doesn't point back. It links exactly the passages whose similarity is above 0 and reaches `linked` or `too_similar`. `near_duplicates` lists exactly the other passages that are too similar, in source order. `with_copies` lists exactly the passages that have the same text or all the tokens in a row, in source order, and that's proved of the text and tokens themselves.

## What's only tested
- That a similarity is the cosine of TF-IDF vectors, or of your weights, and so is the same in both directions. The proofs measure it from the choice's side, or the question's. So it's only tested that a match has the right value, and that a passage which has one of the question's tokens does match.
- That with your weights, how alike two passages are depends on no other passage, and a token of weight 0 makes no difference to it.
- That the ranks are LexRank's, that they add up to 1, and that `rank` returns the right one.
- That equal scores tie however they were rounded. tests/ties.tests tries 1,680 corpora of groups that mirror each other, each also with a question, with what was read and with passages withheld, and groups that tie without being alike.
- The limits under "Where it hides news", and their remedies (tests/repeats.tests).
- That a call returns, and how long it takes.

Generated documents, options, weights, questions and withheld places are checked against a slow, plain model (tests/), for the similarities, ranks, near-duplicates and relevances, and for each turn of an extract. test/many_reports.stet runs fifty reports of 200 passages each, with questions and without, with all but one report withheld and with a passage's copies withheld. It also runs reports of 400 with `linked` at 0.3, and test/ties.stet runs 10,000 passages that tie. test/dependencies.stet times passages that list everything they depend on, a question down a long chain and withholding parts of one, and test/imported.sh runs the examples above in a program of its own.

## What's checked at run time
Each link's similarity, each match and each rank is checked to lie between 0 and 1, which the proofs rely on. Indexes and sums are checked where they aren't proved. A threshold or least relevance outside 0 to 1, a weight outside its range, a length or budget that's negative or above 2^56, or a place that doesn't exist is the caller's mistake, and panics.
