# Notes

## Open questions about the spec
- **Is a whole-sentence reset a deletion?** It's taken to be one, since a member that missed it would keep labels that should be gone.
- **May a deletion go early once a later entry has overridden it?** The spec makes no exception, so it's kept. A member that never returns therefore holds every later deletion in every log.
- **Where does a stretch with gaps end?** Not at its last gap, since the entry that replaced a discarded one may come much later. It ends at the sender's *horizon*: the entry that had been applied when the log was last cleaned.
- **How fresh must a read be?** The spec doesn't say. A read names the entry that it's as of, and is exact for that entry, but a node that lags or is cut off may answer as of an old one.

## Rules that must always hold
1. Replaying a cleaned log gives exactly the labels that the full log would give, wherever cleaning was interrupted.
2. A deletion or a reset is kept until every member has applied it, so a label that I removed never comes back.
3. A follower serves no reads while it's partway through a stretch with gaps, so I never see labels that the corpus never had.
4. An entry keeps its number and its contents through every rewrite.
5. An edit that was confirmed is never lost, and all replicas agree on which edit has each number.
6. Once every member is back and connected, they all reach the same labels, and cleaning frees the space of sparse segments.
