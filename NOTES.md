# Notes

## Open questions
None.

## Rules that always hold
1. Whichever index a partner reads, it gives them each product exactly once, with all its variants.
   A product only disappears if its batch deletes it, or if `--repair` finds its shard lost.
2. No shard or change file is over the size limit. A product that can't fit in a shard is refused.
3. The name of a shard or a change file never refers to different contents.
4. A partner can fetch every shard and change file of an index for the grace period that it
   promised, counted from when that index or its whole feed was replaced. `set` can't shorten it.
5. A shard that a batch doesn't change keeps its name, unless it's joined to a small neighbor.
6. A run publishes all that it accepted or nothing, whether that's a batch or `set`'s two settings,
   whatever crashes and whatever else is running.
7. Recovery leaves no shard or change file behind that no partner can need.
8. A run only changes the feed that it locked, even if another takes its place meanwhile.
9. Replacing a feed as README.md says harms no intact shard or change file. It never serves an index
   without its files, or a catalog that's neither the old feed's nor the new one's. Each of the
   owner's files is in its place from the moment that the new feed is live.
10. `apply` never publishes an index that names a file that's missing or has the wrong size.
11. `verify` passes after a repair that exits with 0 or 1. A repair can be killed and repeated.
12. A partner who has the catalog of a step's `from`, and applies that step and all later ones, has
    exactly the catalog in that index's shards, even after refusals, crashes, repairs and restores.
13. Shards come out the same whatever `--keep-changes` is, and `set` leaves the index's shards,
    state and generation as they were.
14. No command publishes from, or removes a file because of, an index whose `state` is wrong.
15. Exit code 0 or 1 means that everything the run had to report was written.

## Other rules
### Batches
- A batch may have blank lines. A line is bad if it nests over 99 levels, repeats a member or a sku,
  has half of a surrogate pair, or has an unknown member beside `op`.
- Ids and skus are strings that aren't empty, and are compared byte by byte.
- Members are published in order of name. Numbers keep their spelling, and variants their order.
- A product's size is its compact JSON and a newline. 1MB is 1,000,000 bytes, and 1MiB is 1,048,576.
- In a batch, `put` and `delete` override all earlier changes to that product. Only the product's
  final form is held to the size limit, and if that's refused, so are all of its changes.
- Deleting a product or a variant that isn't there does nothing.
- `put_variant` is refused if there's no such product, but is ignored if its own batch deleted it.
- A new variant goes last. One that a batch deletes and puts back keeps its place.
- A refusal quotes an id that isn't a plain word, and cuts it at 1,000 bytes.
- A batch that changes nothing leaves the index alone, unless it's a repair that drops steps. So an
  index from before `--keep-changes` only gains its new members at its next generation, or when
  `set` changes a setting. `changes` works out its state meanwhile.

### Files
- `init` fails if its options, with their defaults, aren't the settings of a feed that's already
  there. It also fails in a folder with shards but no index.
- A shard that's over the limit is split into about equal parts, which aim for at most three
  quarters of the limit. Neighbors are joined if together they fit in three quarters. No shard is
  empty.
- Each change file is filled before the next is begun. If a deletion's line can't fit in one, which
  takes a shard that was made by hand, the index lists no steps.
- A change file that's listed twice counts twice toward the steps' total size.
- Like shards, all other new files follow the umask.
- `public` and `shards` may be links, but not out of the feed's folder. The index, retired.json, a
  shard and a change file can't be links.

### Grace and recovery
- A grace period begins once the switch is durable, or at the next run after a crash.
- An interrupted switch counts as published, since a partner may have seen it, so its files get the
  grace period that it promised. Those of a run that died any earlier are removed at once.
- The files of a step that `set` drops get the grace period that was in force before it.
- If retired.json is missing, each shard that isn't in the index gets a new grace period. If it's
  damaged, `apply`, `set` and `recover` fail until someone deletes it, and `inherit` takes it as
  missing.
- No space is set aside for recovery. If a switch leaves no room for retired.json, runs fail until
  some other space is freed.
- Recovery leaves a file alone unless it's named like a shard or like one of its temporary files.
- `recover` doesn't count a shard as still in grace while it's in the index.

### Damage and repair
- An intact copy with the same name mends a lost shard. When `apply` stops for one at its first
  check, it doesn't recover either, so nothing is removed.
- If the whole `shards` folder is gone, `apply` makes an empty one, and every shard is missing. If
  `shards` is a link that leads nowhere, even a repair fails.
- To `--repair`, a shard is damaged if `verify` would say so, even if it's the index's entry that's
  wrong. A link or a folder in a shard's place can't be read, so it isn't lost until it's removed.
- A lost shard keeps its range of ids during the repair, so its neighbors are only rewritten as
  rule 5 allows.
- A repair prints the lost shards, then the lost change files, and then any refusals. That's after
  the switch, so if it dies in between, neither it nor a repeat prints them.
- A repair drops a lost change file's steps even if it happens to write that file again.

### Replacement
- A feed may be replaced by hand, but rule 4 then depends on the script in README.md.
- The program's files are `retired.json`, `public/index.json` and whatever is named like a shard in
  `public/shards`. Anywhere else, those names are the owner's, and `inherit` copies them.
- `inherit` copies a link as a link. It stops if an old shard gives a read error, if a file of the
  old feed's has the name of a folder in the new one that isn't empty, or if it can't keep a group
  that affects access. The feed's folder, `public` and `shards` keep the permissions that they have
  in the new feed.
- Each shard of a replaced feed gets that feed's whole grace period, from the first run after the
  move.
- A `replace` that stops may have copied files into the new feed. If the power fails just as it
  swaps, the old feed may come back, without the shards of the index that was live for that moment.
