# lexrank
A reader who faces fifty reports wants a few sentences that speak for them all. This Stet package picks those sentences, by LexRank. It keeps to a length budget, brings along any earlier passage that a choice depends on, and says which other passages each choice stands for. You split and tokenize the text, so it suits any language and any unit of length.

## Getting a summary
Add the package to your program with `stet add PATH/TO/THIS/FOLDER local/lexrank`. Make a `Corpus` of your documents, each of which is a list of passages, and ask it for a summary. This program asks for eight words at most.

```stet
import local/lexrank { Corpus, Passage }

fn sentence(text: Str, take depends_on: List<Size> = []) -> Passage {
  tokens = text.words().map(word => word.lower_ascii())
  Passage { text, length: tokens.size, tokens, depends_on }
}

fn main() {
  corpus = Corpus([
    [sentence("The old dam broke"), sentence("It flooded Elm Valley", depends_on: [0])],
    [sentence("Water flooded Elm Valley overnight"), sentence("Schools are shut")],
    [sentence("Elm Valley is flooded and without power")],
  ])

  extract = corpus.summarize(budget: 8)
  for excerpt in extract.excerpts { Console.print(excerpt.passage.text) }
  for choice in extract.choices {
    Console.print("{choice.place} stands for {choice.stands_for.size} others")
  }
}
```
```text
The old dam broke
It flooded Elm Valley
Place { document: 0, passage: 1 } stands for 2 others
```

The package chose the second line. The first came with it as *context*, because "It" depends on it. For a fuller example, with stop words, pronouns and a follow-up summary, run `stet run demo/main.stet`.

The package compares tokens and knows nothing of meaning, so a summary can leave out news. Read the [limits](#limits) before you rely on one.

## What's proved and what's only tested
The proofs cover what the package does with its similarities and ranks. That those numbers are right is only tested, so "too similar", "linked", "relevant" and "score" go by the numbers as they're computed.

These rules are proved for every summary that's returned, whatever its weights, its question and the passages withheld from it. With no question, every passage is relevant.
- **The extract is within your budget,** and its `length` is the sum of its passages' lengths.
- **It has only your own passages,** unchanged, each once and in source order.
- **A passage appears only with all that it depends on.** The extract is exactly the choices and their context, which is whatever they depend on, directly or not, that wasn't already in.
- **No choice is a repeat.** It isn't too similar to its own context or to anything that was already in, and it doesn't repeat, token for token, something that was read or already in. Context itself can repeat what's in.
- **Each choice is the best that could go in next,** to within one part in a million, and every earlier passage that could go in scores less. It's relevant, adds something to what was read and included, and has a token that you haven't set to 0.
- **The extract doesn't stop early.** A relevant passage is only left out if it adds nothing, doesn't fit with its dependencies, is too similar to one of them or to a passage in the extract, or is withheld or depends on one that is.
- **A reader who has read nothing gets something,** if some relevant passage fits, depends on nothing, isn't withheld and has a token that you haven't set to 0. This assumes that such a passage's similarity to itself is 1, which is only tested.
- **A choice stands for exactly the relevant passages outside the extract whose strongest link to a choice is to that one.** A tie goes to the earlier choice, so no passage is under two.
- **Nothing that you withhold is in the extract.** If you withhold all that `with_copies` lists for a passage, no passage of the extract has its text or, if it has tokens, all of them in a row.
- **With a question, nothing unrelated is chosen or stood for.** Each such passage, or something that it depends on, has one of the question's tokens that you haven't set to 0. This is proved of the tokens themselves.

It's also proved that `relevant_to`, `near_duplicates` and `with_copies` list exactly the passages that this page says, in source order, and that each relevance follows from the matches as it says. `Corpus` keeps your documents and options unchanged, links exactly the passages that its options say, and fails exactly when a dependency doesn't point back. No other call can change a corpus. The claims are in lexrank.stet, and the terms that they use are in terms.stet.

The rest is only tested:
- A similarity is the cosine of TF-IDF vectors or of your weights, and so is the same in both directions. The proofs measure it only from the choice's side, or the question's.
- A passage does match a question if they share a token that doesn't weigh 0, and the match has the right value.
- With your own weights, how alike two passages are depends on no other passage, and a token of weight 0 makes no difference to it.
- The ranks are LexRank's, they add up to 1, and `rank` returns the right one.
- Equal scores tie, and go to the first passage, even when rounding has set them apart.
- A call returns, and does so in good time on the large inputs that were tried.

The tests in tests/ compare generated documents and requests with a slow, plain model, a choice at a time. They also try 1,680 corpora that are built to tie, and most of the limits below with their remedies. The scripts in test/ run fifty long reports, long chains of dependencies, 10,000 ties and the examples on this page.

The proofs rely on each link's similarity, each match and each rank lying between 0 and 1, which is checked as each is worked out. Indexes and sums are checked too, where they aren't proved.

## Calls and options
| Call | What it does |
|-|-|
| `Corpus(documents, options)` | Links and ranks the passages. It fails with `BadDependency` if one depends on anything but an earlier passage of its document. |
| `corpus.summarize(budget, already_read, question, withheld)` | Returns an `Extract`. Only `budget` is needed. `already_read` has the tokens of each passage that the reader has seen, here or elsewhere. |
| `corpus.relevant_to(question)` | Lists the passages that are relevant to a question, each with its `place` and `relevance`. |
| `corpus.rank(place)` | Returns a passage's LexRank. |
| `corpus.near_duplicates(place)` | Lists the other passages that are too similar to this one. |
| `corpus.with_copies(place)` | Lists this passage and its copies, to pass as `withheld`. **Passages that are given no `text` are all copies of each other.** |
| `corpus.has(place)` | Says whether a place exists. |

An `Extract` has the `excerpts` to show, in source order, their total `length`, and the `choices`, best first. Each choice has its `place`, the `context` that it brought in, and the passages that it `stands_for`.

| Option | Default | Meaning |
|-|-|-|
| `linked` | 0.1 | Passages are linked if their similarity is above 0, and reaches this or `too_similar`. |
| `too_similar` | 0.5 | A passage isn't chosen if it's at least this similar to one in the extract. |
| `weights` | none | These are your own weights for tokens, in place of their rarity. |

A caller's mistake panics. That means a place that doesn't exist, a threshold or least relevance outside 0 to 1, a weight outside its range, or a length or budget that's negative or above 2^56.

## How it chooses
1. Similarity is the cosine of TF-IDF vectors, or of vectors of your own weights. Tokens are compared exactly, and results are best if you fold their case and drop stop words.
2. Ranks come from a random walk over the links, weighted by similarity, with a damping of 0.85.
3. A passage's score is the rank of itself and of those linked to it, each weighted by how much better it resembles them than anything included or read does.
4. The best passage that fits with its dependencies is chosen, and scores are discounted again, until nothing more can be added.
5. A tie goes to the first passage in source order, so put the source that you prefer first. Scores within half a part in a million tie, and one that's higher by more than a whole part wins.

## Asking a question
A summary tells what the reports say most. Give it a `Question` to hear what they say about one thing. One corpus answers any number of them.

```stet
import local/lexrank { Corpus, Passage, Question }

fn tokenize(text: Str) -> List<Text> { text.words().map(word => word.lower_ascii()) }

fn sentence(text: Str, take depends_on: List<Size> = []) -> Passage {
  tokens = tokenize(text)
  Passage { text, length: tokens.size, tokens, depends_on }
}

fn main() {
  corpus = Corpus([
    [sentence("The old dam broke"), sentence("Schools are shut")],
    [sentence("The dam broke overnight")],
    [sentence("Inspectors came in March"), sentence("They saw cracks", depends_on: [0])],
  ])

  question = Question { tokens: tokenize("inspectors") }
  for excerpt in corpus.summarize(budget: 20, question: question).excerpts {
    Console.print(excerpt.passage.text)
  }

  for each in corpus.relevant_to(question) {
    Console.print("{each.place} has relevance {each.relevance}")
  }
}
```
```text
Inspectors came in March
They saw cracks
Place { document: 2, passage: 0 } has relevance 0.5
Place { document: 2, passage: 1 } has relevance 0.25
```

- A passage's *match* is its similarity to the question, which is weighed just as something already read is. Any match above 0 counts, whatever `linked` is.
- Its *relevance* is its own match, or half the best match among all that it depends on, directly or not, whichever is greater.
- It's *relevant* if that's above 0 and at least the question's `least_relevance`, which is 0 by default. A question with no tokens makes nothing relevant.
- Only relevant passages are chosen or stood for. In a score, each counts for its rank times its relevance, and the others count for nothing. Context comes in whether or not it's relevant.
- The extract stops when no relevant passage that adds something could go in, however much budget is left. If it's empty, `relevant_to` tells you whether nobody mentions the thing.

## Withholding passages
If you may read a passage but not reprint it, list its place in `withheld`. It stays out of the extract, but still counts toward its story, which is then told in someone else's words. Each call can withhold different passages.

```stet
import local/lexrank { Corpus, Document, Passage, Place }

fn report(text: Str) -> Document {
  [Passage { text, length: 1, tokens: text.words().map(word => word.lower_ascii()) }]
}

fn show(corpus: Corpus, withheld: [Place]) {
  extract = corpus.summarize(budget: 1, withheld: withheld)
  for excerpt in extract.excerpts {
    Console.print("Report {excerpt.place.document}: {excerpt.passage.text}")
  }
}

fn main() {
  corpus = Corpus([
    report("Schools are shut"),
    report("The old dam broke on Monday"),
    report("Officials say the old dam broke on Monday"),
    report("The old dam gave way"),
  ])

  wire = Place { document: 1, passage: 0 }
  show(corpus, [])
  show(corpus, [wire])
  show(corpus, corpus.with_copies(wire))
}
```
```text
Report 1: The old dam broke on Monday
Report 2: Officials say the old dam broke on Monday
Report 3: The old dam gave way
```

You withhold a place, and not its words, so a copy elsewhere can still go in. To keep the words out, withhold `corpus.with_copies(place)`, as above. For several passages, join their lists, in any order and with any repeats.

> **Give every passage its `text` before you call `with_copies`.** All those without one have the same empty text, so they're copies of each other, and withholding one's copies withholds them all.

- A *copy* has the same text, or has all the passage's tokens, in order, with nothing between them. Weights play no part, so a token of weight 0 counts like any other. A passage with no tokens is matched by its text alone.
- A withheld passage doesn't come in even as context, so **a passage that depends on it, directly or not, can't go in either.** The best passage that can is chosen instead, and if none can, the extract is empty.
- Both kinds still count in other passages' scores, and a choice stands for them as for any passage outside the extract. Neither counts as read or included, so they discount nothing, and nothing is refused for being like them.

## Weighing tokens yourself
By default, a token weighs less the more passages have it. That fades stop words, but it also fades a story that nearly every passage tells, and the passages alone can't say which is which. So give your own weights if your reports are short and mostly say the same, if you have better weights from a larger body of text, or if how alike two passages are mustn't depend on the rest.

```stet
import local/lexrank { Corpus, Document, Options, Passage, Weights }

fn report(text: Str) -> Document {
  [Passage { text, length: 1, tokens: text.words().map(word => word.lower_ascii()) }]
}

fn show(title: Str, corpus: Corpus) {
  choices = corpus.summarize(budget: 3).choices
  Console.print("{title}, the choices stand for {choices.map(choice => choice.stands_for.size)}")
}

fn main() {
  reports = List.filled_by(200, gauge => report("The river is over the dam at gauge {gauge}"))
  show("By rarity", Corpus(reports))

  // Stop words are ignored, and all other tokens weigh the same.
  weights = Weights { tokens: Map.of_pairs([("the", 0.0), ("is", 0.0), ("at", 0.0)]), others: 1.0 }
  show("With weights", Corpus(reports, Options { weights }))
}
```
```text
By rarity, the choices stand for [0, 0, 0]
With weights, the choices stand for [199]
```

- `tokens` is a `Map<Text, Weight>`, and `others` is the weight of every token that isn't in it. They default to an empty table and 1, so `Weights {}` gives equal weights.
- A token's weight in a passage is its count times your weight. That goes for `already_read` too, even for a token that no document has.
- A token of weight 0 is ignored. A passage with only such tokens is treated like one with none: it's linked to nothing and never chosen, but can come in as context. Passages come back with all their tokens.
- A `Weight` is 0, or from 0.000001 to 1,000,000. To test a number first, use `Weight.of(number)`, which is none for any other.

## Limits
### It can hide news
Tokens alone can't settle what's a repeat. So an extract can leave out news with no warning, and `stands_for` doesn't mean "agrees with".

- **Word order and meaning are ignored, so a choice can hide its opposite and stand for it.** "The water is safe to drink" stands for "the water is not safe to drink", at any budget.
  - *Remedy:* raise `too_similar`. At 0.95, both are chosen.
  - *Cost:* rewordings get in too, and use up the budget. The opposite is still stood for if there's no room for it, or if the two are so long that one word leaves them 0.95 alike.
- **What you've read hides the same tokens in any order,** and so does a choice. Having read "smith beat jones", you're never shown "jones beat smith".
  - *Remedy:* make each pair of neighboring words a token too, in the passages and in what was read. To keep both in one extract, also raise `too_similar` to 0.95.
  - *Cost:* there are nearly twice as many tokens, and rewordings are less alike, so a story can be told twice. Put each pair between its words, as in `["smith", "smith beat", "beat"]`. If the pairs come last, `with_copies` misses a copy inside a longer passage.
- **Passages are compared without their context, so the same words about two people count as a repeat.** "He admitted it", about Smith, stands for the same words about Jones, which are left out.
  - *Remedy:* give each the token of the person's name in place of "he", and raise `too_similar` to 0.95. It takes both. The passages' texts needn't change.
  - *Cost:* you have to work out whom each pronoun means, and rewordings get in, as above.
- **A passage that's too similar to its own context is never chosen, even if it's the only answer to your question.** If "when that elm valley dam broke on monday four died" depends on "the elm valley dam broke on monday", asking about "died" gives an empty extract. `relevant_to` still lists the answer.
  - *Remedy:* raise `too_similar`. At 0.95, the answer is chosen, with its context.
  - *Cost:* rewordings get in, as above, and the extract says much of the context twice. An answer that only adds a word to a long context is still barred.

### It can choose badly
The figures here were measured on synthetic reports.

- **Short reports that nearly all say the same lose their story.** By default their common words weigh as little as stop words, so what differs decides. Of fifty reports of three passages each, a story that all told in half the same words was left out for one that three told. Of 200 sentences that differed in one token of eleven, several were chosen. And a sentence that all fifty had, and that was read with one word more, came ahead of an unread story.
  - *Remedy:* give equal weights.
  - *Cost:* you have to drop the stop words or set them to 0. With them left in, filler led at fifty reports of only 10 passages. Even with the fifty commonest words at 0, it led at 200, which is sooner than by default.
- **Equal weights don't always stop what was read from coming back.** A five-word sentence that fifty reports had, and that was read with one word more, still beat an unread story that four told.
- **In a very large corpus, filler can lead.** Chance resemblances add up, so a passage of common words can beat a story, and stand for hundreds that it has little to do with. On fifty reports with their stop words, stories led at 200 passages each, and filler at 400. Without the fifty commonest words, stories led at 800, and filler at 2,000.
  - *Remedy:* raise `linked`. At 0.3, stories led even at 800 passages with their stop words. That's with the default weights: with equal ones and fifty stop words at 0, filler still led at 200.
  - *Cost:* loose paraphrases are lost. A passage that's less similar than `linked` adds nothing to a story's score, and the story doesn't stand for it.
- **Boilerplate can beat a story.** Every copy of a passage counts, even within one document, so a footer that one report has 51 times beats a sentence that all of fifty have.
  - *Remedy:* drop headers and footers, or give them no tokens.
  - *Cost:* you have to find them yourself.

### It can waste the budget
- **It chooses greedily,** so another set of passages may fill the budget better.
- **A copy with long context can win a tie and use up the budget,** where a later copy needs no context and would have left room for another story.
- **A follow-up pays again for context that was read.** If that context doesn't fit, the new passage that depends on it is left out.

### A question can miss its answer
- **Tokens match exactly,** so "patent" misses "patents".
  - *Remedy:* stem the passages and the question in the same way, or put each form in the question.
  - *Cost:* each form that a passage lacks weakens its match, so keep `least_relevance` low.
- **A stop word in the question makes nearly everything relevant,** since any match counts.
  - *Remedy:* drop stop words from the question, or give them a weight of 0.
  - *Cost:* you need a list of them. Your own weights also replace the rarity of every other token.
- **A bare heading can match better than any sentence.** "Patents" matches "patents" fully, and says nothing.
  - *Remedy:* join a heading to its first sentence, or give it no tokens.
  - *Cost:* you have to find the headings. One with no tokens passes no relevance to the passages that depend on it.
- **A much-repeated story can beat the exact answer.** Asked "dam inspectors warned cracks", it chooses "dam broke monday", which 49 reports say, over the one that has just those four words.
  - *Remedy:* raise `least_relevance`. At 0.1, the answer is chosen.
  - *Cost:* any real answer that matches more weakly than that is lost too.

### `with_copies` can list too little or too much
- **It misses a copy that was changed in the middle,** cut short or split between two passages.
  - *Remedy:* withhold `corpus.near_duplicates(place)` too, which catches only some of those. It can miss every copy when many short reports carry the passage, since the words that they share then weigh little.
  - *Cost:* that also withholds any rewording that's too similar, so the story may go untold.
- **It lists a lot for a passage of one or two common tokens.** For a passage with no `text`, it lists every other that has none.

### Similarities are kept to seven digits
- **Two passages can count as fully alike** if they differ only in a token that weighs 10,000 times less than one they share.
- **Rounding could split a true tie, by rare chance.** That takes a third passage whose score puts the edge of the tie's margin just between the two, or scores that are made of tiny differences between similarities. Which of two choices stands for a passage that's equally like both also goes by those seven digits.

### Some input is slow
The usual times are under [Speed](#speed).

- **A corpus in which most passages are linked is large.** Then 10,000 passages need 800 MB, and a summary can take longer than the corpus did.
- **A chain of dependencies is slow if its scores rise steadily toward its end,** since each passage follows it afresh. On 50,000 passages, that took 0.1 s with room for 100, and 13 s with room for 25,000.
- **Withholding can bring that on,** if the withheld passage would have used up the room. A rising chain of 20,000 with room for half took 3 s, against 5 ms with nothing withheld.
- **A question can be slow on a chain too.** A contrived one of 40,000 passages took 10 s, against 16 ms with no question.
- **`with_copies` is slow on a huge passage that repeats itself.** Looking for 10,000 of one token and then another, in 100,000 of the first, took 4 s.

## Speed
Building a corpus takes time in proportion to the square of the number of passages, and 8 bytes for each link in each direction. So keep the corpus if you want several summaries. These times are for synthetic input.

| Job | Time |
|-|-|
| Building a corpus of prose | 0.2 s for 10,000 passages, and 4 s for 50,000 |
| A summary of it, with a question or without | About a tenth of that at most, and less if few passages are relevant or many are withheld |
| A summary of a chain of 50,000, with a question or without | 0.03 s at most |
| The extra pass for withholding | 2 ms on 50,000 passages, and 8 ms on 4.5 million dependencies |
| `with_copies` | 0.2 ms on 10,000 passages |
