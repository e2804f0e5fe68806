# Notes

## Open questions
- **Does a refused product stop its batch?** Here it doesn't. It stays as it was last published, the
  rest of the batch is published, and the exit code is 1.
- **Was an index published if the run died while switching to it?** A power cut can undo a rename
  that a partner has already seen, and recovery can't tell whether one did. So the shards of that
  index get a grace period. Those of a run that died any earlier are removed at once.
- **Does a grace period run while the machine is off?** Here it doesn't, since only the date could
  say how long that was, and the date may be wrong. A machine that's started for each run and then
  stopped would keep retired shards far longer than it needs to.

## Rules that always hold
1. Whichever index a partner reads, it gives them each product exactly once, with all its variants.
2. No shard is over the size limit. A product that can't fit in one is refused.
3. A shard's name never refers to different contents.
4. A partner can fetch every shard of an index until a grace period after that index was replaced.
5. A shard that a batch doesn't change keeps its name, unless it's joined to a small neighbor.
6. A run publishes all that it accepted or nothing, whatever crashes and whatever else is running.
7. Recovery leaves no shard behind that no partner can need.
