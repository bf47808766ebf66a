# Notes

## Open questions about the spec
None.

## Rules that must always hold
1. My extract is never longer than my budget.
2. My extract has only passages that I supplied, unchanged, each once, in the order of their sources.
3. I never meet a passage without everything that it depends on, directly or through others, and nothing else comes in as its context.
4. No passage is chosen for its own sake if it's too similar to one that's already included.
5. Of the passages that could go in, the next choice is the one that speaks for most of what I haven't yet seen, to within one part in a million. My extract doesn't stop while one of them adds something.
6. A choice stands only for passages that resemble it.
7. With my own weights, how alike two passages are depends only on those two and my weights.
8. With a question, no passage is chosen for its own sake, or stood for, unless it or something that it depends on shares a token with my question, one that doesn't weigh 0.
9. A passage that I withhold is never in my extract, as a choice or as context. If I withhold its copies too, no passage of my extract has its text, or all its tokens in a row.
10. What I ask, withhold or have read changes no rarity, link, rank or near-duplicate, and leaves no trace on later calls. What I withhold or have read changes no relevance either.

In rule 5, a passage couldn't go in if it's withheld, or depends on one that is. With a question, only relevant passages could go in or be spoken for.

## Other rules
- Length decides only whether a passage fits. A short one gets no bonus, and a choice gets no credit for its context.
- What was read also hides a passage that has the same tokens in the same proportions. One that's only close to what was read is discounted and not barred.
- Passages that share no token are never too similar, even with a threshold of 0.
- Only similarity above 0.1 adds to a score, whatever `linked` is, since less than that is mostly chance.
- A token's rarity is ln((passages + 100) / (passages that have it + 1)). Its weight in a passage is its count times that, unless the caller gives weights.
- Each passage has an equal say, whichever document it's in.
- A passage doesn't vote for itself, so one that resembles nothing has the lowest rank. It can still be chosen if there's room.
- A passage with no tokens, or only tokens that weigh 0, is listed as relevant if it depends on a good enough match, though it's never chosen or stood for.
- The question doesn't count as read.
- A withheld passage still passes on its match, so what depends on it can be relevant and be stood for.
- A withheld passage that was also read still counts as read, and still keeps out what depends on it.
- A withheld place that doesn't exist panics whatever the budget or question.
