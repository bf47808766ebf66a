# Notes

## Open questions about the spec
None.

## Rules that must always hold
1. My extract is never longer than my budget.
2. Every passage in my extract is one that I supplied, unchanged, and appears once.
3. I never meet a passage without everything that it depends on, directly or through others.
4. I read the extract in the order of its sources.
5. No passage is chosen for its own sake if it's too similar to one that's already included.
6. Of the passages that could go in, the next choice is the one that speaks for most of what I haven't yet seen.
7. A choice stands only for passages that resemble it.
8. Nothing comes in as context unless its choice depends on it.
9. My extract doesn't stop while a passage that adds something could still go in.
10. With my own weights, how alike two passages are depends only on those two and my weights.
11. With a question, no passage is chosen for its own sake, or stood for, unless it or something that it depends on shares a token with my question, one that doesn't weigh 0.
12. A question changes no rarity, link, rank or near-duplicate, and leaves no trace on later calls.
13. A passage that I withhold is never in my extract, as a choice or as context.
14. Withholding changes no rarity, link, rank, near-duplicate or relevance, and leaves no trace on later calls.
15. If I withhold a passage with its copies, no passage of my extract has its text, or all its tokens in a row.

These hold with any weights, and with a question or without. A passage whose tokens all weigh 0 counts, here and below, as having none, except that copies are found by all their tokens. With a question, only relevant passages could go in, add to a score or be stood for. A passage couldn't go in if it's withheld, or if it depends on one that is, directly or through others.

## Other rules
- Of passages with equal scores, the first in source order is chosen, also with a question, with what was read and with passages withheld. Scores within one part in a million can count as equal, in rule 6 too, and one that's higher by more always wins.
- Length decides only whether a passage fits. A short one gets no bonus, and a choice gets no credit for its context.
- A passage with no tokens is never chosen, but can come in as context.
- Context counts as included. It discounts and bars later choices, and a passage isn't chosen if it's too similar to its own context, even if it's the only answer to the question.
- Context comes in even if it repeats something in the extract or something already read, and it's paid for from the budget.
- What was read hides the same tokens in any order, or in the same proportions. Such a passage is never chosen, even if it's a correction, as "jones beat smith" is of "smith beat jones". One that's only close to what was read is discounted and not barred. What was read changes no rank.
- Word order and meaning are ignored, so a choice can hide its opposite and stand for it.
- Passages are compared without their context, so the same words about two people count as a repeat.
- A passage outside the extract belongs to the one choice that it's most like, or to the earlier of two that tie. If it's linked to no choice, or isn't relevant to the question, nothing stands for it. Context stands for nothing.
- Passages that share no token are never linked or too similar, even with a threshold of 0. If `too_similar` is below `linked`, passages are linked from `too_similar` up.
- Only similarity above 0.1 adds to a score, whatever `linked` is, since less than that is mostly chance.
- A token's weight in a passage is its count times its rarity, ln((passages + 100) / (passages that have it + 1)). If the caller gives weights, they replace the rarity, in what was read too, and even for a token that no document has.
- A given weight is 0, or from 0.000001 to 1,000,000. A token of weight 0 is ignored, though it stays in its passage.
- Each passage has an equal say, whichever document it's in.
- A passage can't depend on one in another document.
- A passage doesn't vote for itself, so one that resembles nothing has the lowest rank. It can still be chosen if there's room.
- A passage's match is its similarity to the question, which is weighed as something already read is. Neither `linked` nor the 0.1 of chance applies to a match.
- A passage's relevance is its own match, or half the best match among all that it depends on, directly or not, whichever is greater. It's relevant if that's above 0 and at least the least relevance, which is from 0 to 1.
- A passage with no tokens is listed as relevant if it depends on a good enough match, though it's never chosen or stood for.
- With a question, a relevant passage counts in a score for its rank times its relevance, and any other for nothing. Budget that no relevant passage can use stays unspent.
- Context comes in whether or not it's relevant. The question doesn't count as read.
- A question with no tokens makes nothing relevant, which isn't the same as giving no question.
- A passage that's withheld, or depends on one that is, still counts in others' scores, passes on its match and can be stood for. It discounts nothing and bars nothing as too similar.
- A withheld passage that was also read still counts as read, and still keeps out what depends on it.
- A place is withheld, and not its words, so a copy elsewhere can be chosen or come in as context, unless it's withheld too.
- The order of the withheld places doesn't matter, and nor do repeats. One that doesn't exist panics, whatever the budget or question.
