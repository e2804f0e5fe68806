# Reviews

## 2027-01-08, at 783bf69
Two bugs were found. Neither loses a product or cuts a grace period, and none was found in `set`.

### Tried, on the built program
- 712 random histories of 120 events, against a separate model: batches, `set`, repairs, restores,
  replacements and waits, which were made by moving retired.json's clocks back. Half had kills and
  disk errors at random system calls. The catalog, the steps, the state reached and every promised
  period held. Without faults, no file outstayed its promises. Power cuts and reboots weren't tried.
- The edges of each option, of the size limit and of nesting. Odd ids, escapes and line endings.
- Files cut short, links, a feed inside another, a feed replaced while runs waited, `cat` piped into
  `apply`, full and closed outputs, and 60 each of `apply`, `set` and `verify` at once.
- Three million products in 1, 28 and 17,990 shards, a product with 300,000 variants, and a shard of
  4.4 GB. No command took over 13 s.

### Bugs
**1. Replacing a feed drops the owner's `.htaccess`, and says nothing.**

```sh
shardfeed init feed; shardfeed init new
echo 'Require valid-user' > feed/public/.htaccess
# Then run the steps under "Replacing a feed" in README.md.
```

The file should still be in `feed/public`. README.md says that the steps bring along "any files of
your own, such as `.htaccess`", and that's the folder where one would guard the index or give it
`Cache-Control: no-store`. The steps exit with 0, and the file is only in `old/public`, so the live
feed has lost its password rule. `feed/.htpasswd` and `feed/public/shards/sample.jsonl` were left
behind too. `feed/public/shards/.htaccess` came along.

**2. `changes` exits with 0 when it couldn't write the state that it reached.** This one is minor.
With a state that's one step behind, run `shardfeed changes feed $state 2>/dev/full`, as if standard
error were saved on a full disk. It should exit with 101: README.md gives that for output that
couldn't be written, and promises the state "whenever it exits with 0". It prints the step and exits
with 0, so its caller applies the lines and has no state to pass the next time.

### For the owner to decide
README.md or NOTES.md names or implies each of these gaps. Each was tried, and could hurt a user.

1. **With `--keep-changes 0`, the default, a damaged index can cost an intact shard.** Its `state`
   shows the damage, but isn't checked. With one digit of a shard's name changed, `apply` stopped,
   but `recover` removed the real shard at once and exited with 0. With one of three entries taken
   out, `verify` said "all intact". `set --keep-changes 1` then removed that shard before it
   called the feed damaged. Should `verify`, and whatever removes files, check the state?
2. **A repair gives up an intact shard if its entry is wrong.** With `"products":2` changed to 3, an
   empty repair reported the shard lost, published no products and exited with 0.
3. **A damaged retired.json can't be got past without forgetting promises.** Publish a product under
   1h, `set --grace 0s`, put another, and empty that file. Runs fail until it's deleted, and then the
   first shard goes at once. Replacing the feed loses it too, and `inherit` gives no warning.
4. **`verify` doesn't check that the steps lead to the catalog.** With the middle one of three steps
   taken out of the index, it said "all intact". `changes` left a product out, and said "reached".
5. **A mistyped period is for good.** After `set --grace 10y` and at once `set --grace 0s`, the
   shard that was live is held for ten years. The only way out is to edit or delete retired.json.
6. **`changes` can fail after it has begun to print,** if its reader is slower than the grace period.
   With 1s, it printed 5,892 of 30,000 lines and exited with 3. A caller has to check the exit code.
7. **A repair can't remake `shards` if that's a link whose folder is gone.** It exits with 3 and "no
   such file or folder".

Three gaps that the owner has already settled are as described: a batch that's cut between lines,
damage of the same size, and `inherit`'s period when the old index is lost.

## 2027-01-08, second review, at 82162b9
Three more bugs were found, all in README.md's steps for replacing a feed. None was found in a
command that runs on one feed. The two bugs above are still there.

### Tried, on the built program
- Power cuts: 200 histories of `apply`, `set` and `recover`, with kills and failed syncs, were traced
  and replayed on a model of a disk that loses unsynced writes. After each of 25,839 cuts, `recover`
  and `verify` passed, no finished run was undone, and every index that had been seen kept its
  period. No real power was cut, and reboots were only imitated, by editing retired.json.
- Replacing a feed while other commands run on either folder, from another disk, through a link,
  twice, and from an old feed that gives read errors. The order in which waiting batches run.
- Odd paths, named pipes, input that's partly read, nonblocking streams, a reset socket, signals, a
  slow reader of 300,000 refusals, low limits on files, and system calls that an old kernel lacks.
- 300,000 retired files, a product with 400,000 members, and a million ids in awkward orders. No
  command took over 4 s, except `inherit`, which took 48 s to copy 150,000 files.

### Bugs
**3. An `init` during a replacement leaves an empty catalog live.** A job may well run `init` before
each batch, since NOTES.md says that it does nothing if the settings are the same.

```sh
shardfeed init feed
echo '{"op":"put","product":{"id":"a","variants":[]}}' | shardfeed apply feed -
cp -a feed new
# Then run the steps under "Replacing a feed", and start `shardfeed init feed` as they run.
```

`feed` should end up with `a`, whether `init` waits, fails or does nothing: both feeds have it, and
no batch deleted it (rules 4 and 11). With `init` started at random within 30 ms of the steps, 9 of
300 tries went wrong. To see it every time, run it between the two moves. `init` exited with 0, and
the steps with 1 and "Directory not empty". The live feed was then "generation 0: 0 products in 0
shards, all intact", and the old index's shard couldn't be fetched. The next batch exited with 0,
and published just its own product. The catalog was only in `old` and `new`.

**4. Restoring a backup from another disk serves an index whose shards aren't there.** README.md only
asks for "a folder of its own". Put a feed of three million products (785 MB) on another file
system, and run the steps with its path in place of `new`. Every index that a partner can read
should be whole, and the old one's shards should stay (rules 1 and 4). In three of three tries, the
new index was live for about a second while shards that it named were missing. So was the old
index's shard, which had been promised an hour. The steps exited with 0, and the feed was whole
afterward. That copy was from memory, so a slow disk would take longer.

**5. A batch on the new feed during a replacement cuts the old feed's grace.** This one is minor.
Give `feed` one product and `--grace 5s`, and `new` three million products. Keep `new` up to date,
with a small `apply new` every 0.1 s, and run the steps. Then repeat `recover feed`. The old shard
should stay for 5 s after the move (rule 4, and "for that long at least" in README.md). It went
after 4.1 s, against 5.2 s with no such batches. With `recover new` in place of the batches and
`--grace 1s`, it was gone 0.1 s after the move. The steps exited with 0 each time.

Bug 2 has a second case, which matters more. With one of three shards removed,
`shardfeed apply feed /dev/null --repair 2>/dev/full` should exit with 101, as its report was lost.
It drops that shard's product and exits with 0, and a repeat doesn't name the lost range.

### For the owner to decide
8. **Batches that wait for the lock run in any order.** While a backup held the lock, a `put` of
   `mug` was started, and a second later its `delete`. Both exited with 0, and in 7 of 10 tries
   `mug` was back on sale. README.md only says that writers "take turns". Should they keep their
   order, or should it tell callers to finish one batch before they start the next?
9. **One run with `umask 077` publishes shards that a web server of another user can't read.** The
   index keeps its mode of 644, the new shard gets 600, and `apply` and `verify` exit with 0.
10. **`init` starts an empty feed where one has lost its `public` folder,** though retired.json is
    still there. It exits with 0, and the next small batch is published as the whole catalog.
11. **Grace hardly runs on a machine that starts daily and exports once, soon after it starts.** With
    runs a day apart, each 5 s later in its boot than the last, all 30 retired shards were still
    held after 30 days, under a period of 1h. It makes no difference how long the machine stays on.
12. **The steps for a link only work once.** They leave `feed` leading to `new`, so the next time
    `new` is the live feed. Run again, they wait for their own lock, and hold up every writer.
13. **Putting an older index.json back loses the newer shards.** `recover` removed the shard that
    had just been live at once, though it had been promised an hour. This is gap 1 by another way.
14. **`verify` can fail a sound feed, and it and `inherit` can be stopped by junk.** With `--grace 0s`
    and a batch meanwhile, `verify` called a shard missing. With a shard grown to 200 GB, and 8 GB of
    memory allowed, both exited with 102 and named no file, though a repair got past it. One old
    shard that gives a read error also stops `inherit`, and so the restore.
