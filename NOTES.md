# Notes

## Open questions about the spec
- **Should a token weigh less for being in most of the reports?** Today it does, as in TF-IDF, since that's how stop words fade. But so does a story that fills most of the passages, and it can be left out (README.md, "Where it chooses badly"). Judging rarity against 10,000 unrelated passages, and not 100, brings such stories back, but then filler wins at fifty reports of 100 passages with stop words. Or the caller could supply the weights, from a larger body of text, as the LexRank paper does.
- **Should the level of chance rise with the size of the corpus?** Today it's 0.1, and in a large corpus enough chance resemblances pass it to outweigh a story. At 0.3 the stories lead even at fifty reports of 800 passages with stop words, but a loose paraphrase counts for nothing, and a story that a few reports tell closely beats one that all tell loosely. It could be an option.
- **Should each document have an equal say?** Today each passage has, as in the LexRank paper. So a long or repetitive report counts for more than a short one, and a footer that one report has 51 times beats a sentence that all of fifty have.
- **Should a passage that's close to something already read be barred?** The spec bars only what's too similar to the extract, and says to discount what was read. So it's only discounted, since it may be the one that corrects a figure. But it can still come first: if fifty reports have a sentence that was read with one word more, it beats an unread story that ten tell.
- **Can a passage depend on one in another document?** Today it can't. A caller who needs that can pass the two as one document, which changes no score.

## Rules that must always hold
1. My extract is never longer than my budget.
2. Every passage in my extract is one that I supplied, unchanged, and appears once.
3. I never meet a passage without everything that it depends on, directly or through others.
4. I read the extract in the order of its sources.
5. No passage is chosen for its own sake if it's too similar to one that's already included.
6. Of the passages that could go in, the next choice is the one that speaks for most of what I haven't yet seen.
7. A choice stands only for passages that resemble it.
8. Nothing comes in as context unless its choice depends on it.
9. My extract doesn't stop while a passage that adds something could still go in.

## Other rules
- Of passages with equal scores, the first in source order is chosen.
- Length decides only whether a passage fits. A short one gets no bonus, and a choice gets no credit for its context.
- A passage with no tokens is never chosen, but can come in as context.
- Context counts as included. It discounts and bars later choices, and a passage isn't chosen if it's too similar to its own context.
- Context comes in even if it repeats something in the extract or something already read, and it's paid for from the budget.
- A passage that was read word for word is never chosen. What was read changes no rank.
- A passage outside the extract belongs to the one choice that it's most like, or to the earlier of two that tie. If it's linked to no choice, nothing stands for it. Context stands for nothing.
- Passages that share no token are never linked or too similar, even with a threshold of 0. If `too_similar` is below `linked`, passages are linked from `too_similar` up.
- Only similarity above 0.1 adds to a score, whatever `linked` is, since less than that is mostly chance.
- A token's weight is its count times ln((passages + 100) / (passages that have it + 1)).
- A passage doesn't vote for itself, so one that resembles nothing has the lowest rank. It can still be chosen if there's room.
