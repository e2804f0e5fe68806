# Reviews

## 2027-01-08, at 783bf69
Two bugs were found. Neither loses a product or cuts a grace period, and none was found in `set`.

### Tried, on the built program
- 712 random histories of 120 events, against a separate model: batches, `set`, repairs, restores,
  replacements and waits, which were made by moving retired.json's clocks back. Half had kills and
  disk errors at random system calls. The catalog, the steps, the state reached and every promised
  period held. Without faults, no file outstayed its promises. Power cuts and reboots weren't tried.
- The edges of each option, of the size limit and of nesting. Odd ids, escapes and line endings.
- Files cut short, links, a feed inside another, a feed replaced while runs waited, `cat` piped into
  `apply`, full and closed outputs, and 60 each of `apply`, `set` and `verify` at once.
- Three million products in 1, 28 and 17,990 shards, a product with 300,000 variants, and a shard of
  4.4 GB. No command took over 13 s.

### Bugs
**1. Replacing a feed drops the owner's `.htaccess`, and says nothing.**

```sh
shardfeed init feed; shardfeed init new
echo 'Require valid-user' > feed/public/.htaccess
# Then run the steps under "Replacing a feed" in README.md.
```

The file should still be in `feed/public`. README.md says that the steps bring along "any files of
your own, such as `.htaccess`", and that's the folder where one would guard the index or give it
`Cache-Control: no-store`. The steps exit with 0, and the file is only in `old/public`, so the live
feed has lost its password rule. `feed/.htpasswd` and `feed/public/shards/sample.jsonl` were left
behind too. `feed/public/shards/.htaccess` came along.

**2. `changes` exits with 0 when it couldn't write the state that it reached.** This one is minor.
With a state that's one step behind, run `shardfeed changes feed $state 2>/dev/full`, as if standard
error were saved on a full disk. It should exit with 101: README.md gives that for output that
couldn't be written, and promises the state "whenever it exits with 0". It prints the step and exits
with 0, so its caller applies the lines and has no state to pass the next time.

### For the owner to decide
README.md or NOTES.md names or implies each of these gaps. Each was tried, and could hurt a user.

1. **With `--keep-changes 0`, the default, a damaged index can cost an intact shard.** Its `state`
   shows the damage, but isn't checked. With one digit of a shard's name changed, `apply` stopped,
   but `recover` removed the real shard at once and exited with 0. With one of three entries taken
   out, `verify` said "all intact". `set --keep-changes 1` then removed that shard before it
   called the feed damaged. Should `verify`, and whatever removes files, check the state?
2. **A repair gives up an intact shard if its entry is wrong.** With `"products":2` changed to 3, an
   empty repair reported the shard lost, published no products and exited with 0.
3. **A damaged retired.json can't be got past without forgetting promises.** Publish a product under
   1h, `set --grace 0s`, put another, and empty that file. Runs fail until it's deleted, and then the
   first shard goes at once. Replacing the feed loses it too, and `inherit` gives no warning.
4. **`verify` doesn't check that the steps lead to the catalog.** With the middle one of three steps
   taken out of the index, it said "all intact". `changes` left a product out, and said "reached".
5. **A mistyped period is for good.** After `set --grace 10y` and at once `set --grace 0s`, the
   shard that was live is held for ten years. The only way out is to edit or delete retired.json.
6. **`changes` can fail after it has begun to print,** if its reader is slower than the grace period.
   With 1s, it printed 5,892 of 30,000 lines and exited with 3. A caller has to check the exit code.
7. **A repair can't remake `shards` if that's a link whose folder is gone.** It exits with 3 and "no
   such file or folder".

Three gaps that the owner has already settled are as described: a batch that's cut between lines,
damage of the same size, and `inherit`'s period when the old index is lost.
