// Picks the passages that best represent one or more documents, by LexRank.

pub module
