# Reviews

## 2027-01-08, at 794a631
I called the package from a program of its own.
- I checked 80,000 summaries of 20,000 random corpora against a separate model, which works out ranks and scores to 50 digits. They mixed dependencies, repeated documents, blank passages, extreme weights and thresholds, questions, what was read and withheld places. All agreed but one, which is bug 2.
- I tried 8,560 corpora that were built to tie, real prose (2,023 sentences of software licenses), 200,000 empty documents and passages of 500,000 tokens.
- I timed chains, dense corpora and 8,000 copies, changing the budget, the question, what was read and what was withheld.

Nothing panicked, and no extract broke the rules on budget, dependencies, order, repeats or withheld places.

Below, each report is one passage of length 1, and its words are its tokens. Options are the defaults unless they're given.

### Bugs
1. **README's way to withhold edited copies misses them all when many short reports carry the passage.**
   - *Input:* fifty reports. Report 0 is "the elm valley dam broke on monday after heavy rain". Each of the others is that whole sentence and then two words of its own, like a byline: "first1 last1", "first2 last2" and so on. Withhold report 0 and its `near_duplicates`, with a budget of 1.
   - *Right answer:* an empty extract, since README says "To catch edited copies as well, add `corpus.near_duplicates(place)` to the list". It warns that this can withhold too much, and misses passages with no tokens, but not of this.
   - *What it did:* `near_duplicates` is empty, and the extract is report 1, which reprints the withheld sentence in full. With 20 such reports it lists every copy, and so it does with equal weights, or with nine unrelated passages added to each report. With 100 reports, one added word is enough to be missed. The similarities do follow NOTES.md, so it's README's advice that fails.
2. **A tie sometimes goes to a later passage.** NOTES.md says that of passages with equal scores, the first in source order is chosen.
   - *Input:* four reports, A, B, A and B, where A is "the dam broke early on monday" and B is "the school will stay shut today". The budget is 1.
   - *Right answer:* report 0. A and B mirror each other, so all four scores are equal.
   - *What it did:* it chose report 1. With A and B swapped, it chose report 1 again.
   - *Another input:* with `Weights {}` and a budget of 1, the eleven reports "dam broke", "dam burst", "dam failed", "dam fell", "dam cracked", "school shut", "school fair", "road closed", "road flooded", "road blocked" and "road gone". The five about the dam are interchangeable, so report 0 is right. It chose report 3, "dam fell".
   - This happened in 73 of the 8,560 corpora that were built to tie. The passage that's chosen is as good as the right one.

### For the owner to decide
Each of these follows the rules as they're written, but could hurt a user.
- **Withheld words can be reprinted inside a longer passage.** With "the dam broke on monday" withheld, the choice was "officials in elm valley told reporters late last night that the dam broke on monday and urged all residents to leave their homes at once". It's neither a copy nor a near-duplicate, so neither of README's ways finds it.
- **A correction or a denial can be hidden.** Having read "smith beat jones", a reader is never shown "jones beat smith", though NOTES.md says that a passage that's only close to what was read isn't barred. And of two reports of "the water is safe to drink" and one of "the water is not safe to drink", the first is the only choice at any budget, and stands for the denial. README doesn't say that word order is ignored, or that a choice can stand for its opposite.
- **Context can repeat the extract.** If one report is "dam broke", and another is "dam broke" and then "it flooded town", which depends on it, the extract says "dam broke" twice.
- **By default, the main story can lose.** Fifty reports of three passages that each told a story in half the same words lost to one that three told. A footer that one report had 51 times beat a sentence that fifty had. README gives both, with remedies.
- **Withholding can make a summary 400 times slower,** though the ticket asks for about as long. On README's rising chain of 20,000, it took 2.4 s against 6 ms.
- **A question has a slow case that README doesn't give.** Take one chain of 40,000, whose first half is "h0", "h1" and so on, and whose second is "h0 q", "h1 q" and so on. Let "q" weigh 0.1, and leave room for it all. Asking about "q" took 10 s to return an empty extract, against 16 ms with no question. The time grows with the square of the chain. I found no ordinary text that does this.

## 2027-01-08, at cd8f880
This review looked where the one above didn't, and found no new bug. The code hasn't changed since, so the two above still stand.
- With nothing withheld, 3,000 summaries of real prose were the same as before withholding was added (3b6606c). A summary of 20,000 sentences was no slower.
- A program that imports the package could be released, and its release gave the same 3,000 answers. Another 300 were the same natively, in JavaScript and in WebAssembly. 200 tasks that shared one corpus got the answers that they got one at a time.
- I tried NaN, infinity and -0 as weights and thresholds, empty and accented tokens, lengths of 0 and 2^56, a dependency that's listed twice, and places just past the end. Each was handled or refused as README says.
- I timed up to 19,000 real sentences with equal weights, with `linked` at 0, as pairs of letters, and with dependencies in chains, windows, trees and under one heading. I also timed reports filled in from a template, and a thread in which each message quotes those before it. No corpus took over 6 s, and no summary over 2.1 s.

Below, each passage has length 1 unless it's given, and its words are its tokens. Options are the defaults unless they're given.

### For the owner to decide
Each of these follows the rules as they're written, but could hurt a user.
- **The same words about two people count as a repeat.** One report is "smith was charged with fraud", and another is "jones was accused of arson". Each goes on with "he admitted it", which depends on its first passage. With room for everything, the extract has Smith's admission, which stands for Jones's, and leaves Jones's out. A reader who has read Smith's report and asks about "jones" isn't shown it either. README doesn't say that passages are compared without their context.
- **The only answer to a question can be barred by its own context.** One report is "the elm valley dam broke on monday" and then "when that elm valley dam broke on monday four died", which depends on it. Asking about "died" with room for both gives an empty extract, though `relevant_to` lists the second. SPEC.md only bars a passage that's too similar to one "already included", and here nothing is. NOTES.md adds its own context.
- **Equal weights don't always stop what was read from coming back,** though README gives them as the remedy. Fifty reports have "elm valley dam broke monday", and four of them also have "school shut until friday". Having read "elm valley dam broke monday reuters", with `Weights {}` and a budget of 1, the reader is shown the dam sentence again. The project's test of the remedy has a sentence of ten words and an unread story in ten reports.
- **A much-repeated story can beat an exact answer.** Take 49 reports of "dam broke monday" and one of "dam inspectors warned cracks", and ask those four words with a budget of 1. The choice is "dam broke monday", whose relevance is 0.08, against 1. A `least_relevance` of 0.1 mends it. README's limits on questions warn of this only for stop words.
- **Context can use up a budget for nothing.** One report is "our weekly newsletter begins here", of length 8, and then "dam broke", which depends on it. Three more are "dam broke", "school shut" and "school shut", and each of these four passages has length 2. With a budget of 10, the extract is the first report, since it wins the tie. Both stories would have fitted in 4.
- **A follow-up pays again for context that was read.** One report is "the dam broke on monday", of length 8, and then "it flooded town", of length 3, which depends on it. A reader who has read the first gets an empty extract with a budget of 10.
