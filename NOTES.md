# Notes

## Open questions about the spec
- **Should each document have an equal say?** Today each passage has, as in the LexRank paper. So a long or repetitive report counts for more than a short one.
- **Should a passage that's close to something already read be barred?** The spec bars only what's too similar to the extract, and says to discount what was read. So it's only discounted, and can be chosen once better passages run out. It may be the one that corrects a figure.
- **Can a passage depend on one in another document?** Today it can't. A caller who needs that can pass the two as one document, which changes no score.

## Rules that must always hold
1. My extract is never longer than my budget.
2. Every passage in my extract is one that I supplied, unchanged, and appears once.
3. I never meet a passage without everything that it depends on, directly or through others.
4. I read the extract in the order of its sources.
5. No passage is chosen for its own sake if it's too similar to one that's already included.
6. Of the passages that could go in, the next choice is the one that speaks for most of what I haven't yet seen.
7. A choice stands only for passages that resemble it.
