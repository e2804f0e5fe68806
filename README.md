# shardfeed

Publishes a product catalog as size-limited files (shards) and an index that names them. For each
batch of changes, it rewrites only the shards that change, splits full ones, joins small neighbors,
and switches the index in one step while partners go on reading. It can also publish what changed,
so that partners needn't fetch the shards again. It runs on Linux.

Build it with `stet build -o tmp/shardfeed`, and put that on your PATH.

```console
$ shardfeed init feed --max-shard-size 10MB --grace 1h --keep-changes 0
$ shardfeed apply feed - <<'END'
{"op":"put","product":{"id":"mug","title":"Mug","variants":[{"sku":"red"},{"sku":"tan"}]}}
{"op":"put","product":{"id":"cap","title":"Cap","variants":[]}}
END
generation 1: 2 products in 1 shard (0 kept, 1 new, 0 retired)
$ shardfeed apply feed - <<'END'
{"op":"put_variant","id":"mug","variant":{"sku":"red","price":9.50}}
{"op":"delete_variant","id":"mug","sku":"tan"}
{"op":"delete","id":"cap"}
END
generation 2: 1 product in 1 shard (0 kept, 1 new, 1 retired)
$ shardfeed cat feed
{"id":"mug","title":"Mug","variants":[{"price":9.50,"sku":"red"}]}
$ shardfeed verify feed
generation 2: 1 product in 1 shard, all intact
$ shardfeed recover feed
0 shards removed, 1 still in grace
```

Those are the default settings, and all four kinds of change. A product needs an `id` and a list of
`variants`, each with its own `sku`. Any other members are yours. `apply` reads a file, or standard
input for `-`. Prefer a finished file, since a pipe whose writer dies can look like a whole batch.

`apply` first checks that each file in the index is there, with its stated size. If any isn't, it
names them, publishes nothing and exits with 3. That check reads no contents, so damage of the same
size gets past it, unless the batch needs that shard. `verify` finds it.

`recover` removes the shards whose grace period is over, and whatever a crashed run left. `apply`
does that too, so you only need `recover` to get space back between batches. Writers take turns by
an flock on the feed's folder, and have to be on one machine. A run may be killed at any point, and
it's safe to repeat.

| Exit code | Meaning |
|-|-|
| 0 | Done. What was published survives a power cut. |
| 1 | The products named on standard error were refused, and stay as they were. The rest are published. |
| 2 | The command line is wrong, or the batch can't be read or has a bad line. Nothing has changed. |
| 3 | The feed is missing or damaged, or the disk failed. The batch is published whole or not at all. |
| 4 | `changes` found no step from that state, so fetch the shards. |
| 101, 141 | Output or a message couldn't be written, or its pipe was closed. A bug also gives 101. |
| 102 | Memory ran out. The batch is published whole or not at all. |

With 0 or 1, everything that the run had to report was written. If a line on standard error is lost,
101 or 141 takes the place of those two codes and no others, and what was published stays published.

## Serving the feed
Serve `feed/public`. A partner fetches `index.json`, and then `shards/NAME` for each name that they
don't have yet. They have at least `grace_seconds` to finish.

```json
{"generation":2,"max_shard_bytes":10000000,"grace_seconds":3600,"shards":[
  {"name":"….jsonl","first_id":"mug","last_id":"mug","products":1,"bytes":67}],
 "keep_changes":0,"state":"…","changes":[]}
```

A shard has a line of JSON for each product, in order of id. It's named after its SHA-256, so it can
be cached forever. Serve the index with `Cache-Control: no-store`, since the time that it spends in
a cache comes out of the grace period.

## Fetching only what changed
With `--keep-changes N`, each generation has a *step*: a line for each product that differs from
the generation before, in order of id. The lines are in *change files*, which are limited,
named, served, checked, retired and inherited as shards are. Only `recover` counts them as shards.
The index lists the latest steps, oldest first: at most N, which total fewer bytes than the shards
do.

```json
"keep_changes":100,"state":"…","changes":[{"from":"…","files":[{"name":"….jsonl","bytes":58}]}]
```

`state` is the SHA-256 of the index's shard names in order, each followed by a newline, and `from`
is the state before that step. A partner remembers the state that they last reached, and catches up
so:

1. Fetch `index.json`. If its `state` is the remembered one, there's nothing to do.
2. Find the **last** step whose `from` is that state. If there's none, fetch the shards instead.
3. Fetch `shards/NAME` for each file of that step and of all later ones, and apply the lines in
   order. A line with an `id` is a whole product. Any other is `{"deleted":"ID"}`. Go by `id`, since
   a product may have a `deleted` member of its own.
4. Save the new catalog and that index's `state` together.

`changes FEED STATE` prints those same lines:

```console
$ shardfeed init store --keep-changes 100
$ shardfeed apply store - <<'END'
{"op":"put","product":{"id":"cap","variants":[]}}
{"op":"put","product":{"id":"hat","variants":[]}}
{"op":"put","product":{"id":"mug","variants":[]}}
END
generation 1: 3 products in 1 shard (0 kept, 1 new, 0 retired)
$ state=$(grep -oP '"state":"\K\w+' store/public/index.json)
$ shardfeed apply store - <<'END'
{"op":"put_variant","id":"mug","variant":{"sku":"red"}}
{"op":"delete","id":"cap"}
END
generation 2: 2 products in 1 shard (0 kept, 1 new, 1 retired)
$ shardfeed changes store $state
{"deleted":"cap"}
{"id":"mug","variants":[{"sku":"red"}]}
shardfeed: reached b02c3c70d88f2c7f269132b84d67262677dffc038377bf3c1c36d3cd0a30d2fa
```

It checks every file that it needs before it prints any, and exits with 3 if one is missing or
damaged. Whenever it exits with 0, it ends by writing the state that its lines lead to on standard
error. Pass that the next time. It takes no lock, and needs none while batches run.

## Changing a feed's settings
`set FEED [--grace PERIOD] [--keep-changes N]` publishes the index with new settings, and prints
those now in force. One that's left out stays as it was, and so do the shards, the state and the
generation. The size limit is fixed.

```console
$ shardfeed set feed --keep-changes 5
grace_seconds 3600, keep_changes 5
$ shardfeed set feed --grace 10m
grace_seconds 600, keep_changes 5
```

- A lower N drops the oldest steps at once. A higher N brings none back.
- **A shorter period frees no space at once.** Partners may still be reading an earlier index, so
  its files stay for as long as it promised. Above, the shards stay for an hour after the second
  `set`, even if a batch retires them sooner. So a very long period can't be taken back.
- A longer period doesn't extend that of the files that only earlier indexes listed.

Those promises are kept in `retired.json`, so don't delete it. `set` takes the lock, makes `apply`'s
first check and recovers as `apply` does. If nothing differs, it leaves the index alone. If it's
killed or exits with 3, both settings have changed or neither has, and it's safe to repeat.

## Repairing a feed
If a shard is missing or damaged and you have no copy, send its products again with `--repair`. That
reads every shard, takes each lost one as holding no products, and publishes the batch on top of
what's left, in one switch. Here the shard that held `c` is gone, and its name is shortened.

```console
$ shardfeed apply feed - --repair <<'END'
{"op":"put","product":{"id":"c","variants":[]}}
END
shardfeed: lost eadee4b9….jsonl: ids c to c, 1 held, 1 put back
generation 1: 3 products in 3 shards (3 kept, 0 new, 0 retired)
```

**Warning: a lost product that the batch doesn't `put` is gone,** and the exit code can still be 0.
A `put_variant` alone is refused. So first run `verify`, look up the range of each bad shard in
`index.json`, and put every product in it, or else put the whole catalog.

"Held" is the old index's count, and "put back" counts the products now published in that range. If
the very same shards come out, as above, their files are put right and the generation stays. A shard
that can't be read for another reason, such as its permissions or a disk error, isn't lost: the run
publishes nothing, and exits with 3.

A repair also names each lost change file, and drops every step that lists it and all older ones. An
empty batch will do, and leaves the generation as it is. If a shard was lost and different shards
come out, no steps are listed, since nobody knows what disappeared.

## If the index is damaged
An index is damaged if it can't be parsed, or if its `state` isn't that of its shards, as when an
entry was taken out or a name changed. Commands then exit with 3, and publish and remove nothing,
even with `--repair`. To get the feed going again, do one of these:

- If you know what was changed in the index, change it back, and run `verify`.
- Otherwise copy a backup to `new`, or `init new` and load the whole catalog there. Then replace the
  feed, as below. Give `new` at least the old grace period, since the old index isn't trusted for
  it.

Don't delete or recompute `state` to get past the check. The next run would take the index at its
word, and remove the shards that it leaves out. An index from before there was a `state` isn't
checked, until it gains one.

## Replacing a feed
To change the size limit that `init` fixed, or to restore a backup, prepare the other feed in a
folder of its own, here `new`, and run these steps.

```sh
if [ ! -L feed ]; then
  shardfeed replace feed --with new --save-as old
else
  flock feed sh -ec '
    shardfeed inherit new feed
    shardfeed verify new
    sync -f new
    ln -sfn new feed'
fi
```

Either way, the new feed goes live in one step, and there's never a moment with no feed. `replace`
takes both feeds' locks, so don't run it under `flock`. It does what `inherit` and `verify` do, and
then swaps the folders, which leaves the old feed at `old`.

Partners may still be reading the old shards, so `inherit` copies each intact one that the new feed
lacks or has damaged. It also records what the old feed has promised them, so each shard stays for
that long at least, whatever the new feed's grace period is.

It copies your own files too, such as `.htaccess`, from anywhere in the old feed's folder to the
same place in the new one. They keep their permissions, and their owner if you may set that. If both
feeds have one, the old feed's wins. Don't edit them during the steps.

The steps stop with a message, before the live feed changes, if one feed is inside the other, the
new one fails `verify`, or a file of yours is a socket, is a device or can't be read. Unless `feed`
is a link, they also have these limits:

- **`new` has to be on the same file system,** and can't be a link. To restore a backup from another
  disk, first copy it over, as with `cp -a /mnt/backup new`.
- That file system has to be able to swap two folders. ext4, XFS and Btrfs can, and NFS can't.
- Nothing may be at `old` yet.
- If `new/public` or its `shards` is a link, it has to work after a move, so make it relative.

If `replace` is killed just before the swap, `feed` is unchanged, and it's the **new** feed that's
at `old`. A repeat then changes nothing. So after a crash, see which is which before you delete
either.

If `feed` is a link, `new` stays where it is, on any disk, so give the next one another name. Run
nothing else on `new` during those steps, since that would start the old shards' grace too soon.

The new feed has its own `generation`, which may be lower, and doesn't get the batches that ran
before the lock was taken. Hold the lock while you make a backup, as in `flock feed cp -a feed
copy`.

If the old feed has lost its folders, first run `mkdir -p feed/public/shards`. If its index is
missing or damaged, `inherit` warns, and takes its grace period to be the new feed's. Don't delete
`retired.json` afterward, since that's where the old promises are kept.

## Size and speed
A run holds its batch, the index and a few shards in memory. With three million products (an 855 MB
batch), the first load took 15 s and 2 GB, and deleting one product took 0.06 s and 23 MB. To use
less memory, load a catalog in several batches. A repair took about 1 s more, to read every shard.

With `--keep-changes`, changing 1,000 scattered products there gave a step of 260 KB, and took 3.0 s
in place of 2.6 s. Changing nearly all took 10 s in place of 8 s, and no more memory. A step is
written as the run goes, so it needs room on the disk even if it turns out too large to list.

With three million products in 20,000 shards, `set` took 0.3 s. After a change of grace period,
`retired.json` lists every file until the longer period ends, which added 0.02 s to a small batch.

Replacing that feed took 16 s and 25 MB, with 50,000 of the owner's files (1 GB) to copy as well.

## What's proved, and what isn't
What's proved holds for every input, within the limits under "Where the proofs stop".

Proved of products and shards:
- **Each product exactly once.** A new index gives every product that the batch didn't touch, every
  accepted change and nothing else, with no id twice, however its shards were split and joined. A
  product only disappears if the batch deletes it, or a repair finds its shard lost. One whose
  change is refused stays as it was, and the exit code isn't 0.
- A product that's put whole is refused exactly when it wouldn't fit in a shard by itself.
- In every index, the shards' sizes are within the limit and their ranges of ids don't overlap. A
  new shard's entry gives its true size and range. Only a shard that's over the limit is split.
- A shard is saved under the hash of its contents, and reading one gives all of its lines.
- An index is only published if each of its shards was in the index before, or the run has saved it
  or found it there with the same contents.

Proved of steps:
- **Steps lead to the catalog.** A new step has one line for each product that differs, in order of
  id, and no others. The listed steps have no gap, so a partner who has the catalog of any one's
  `from`, and applies it and all later ones, has just the products in the shards.
- A new change file is within the size limit. A new generation lists at most N steps, which total
  fewer bytes than its shards, or else none. It lists none if a shard was lost.

Proved of grace periods:
- Before the index is switched, the files that it gains or loses are recorded in `retired.json`. If
  the period changes, each file of either index is recorded with at least what its index promises.
- If `inherit` can read the old index, it records at least that index's period for each of its
  files.
- No switch shortens a recorded period, and recovery counts each one down in full. Setting the date
  or rebooting can't make the count run fast.
- Recovery never removes a shard or a change file that's in the index, or that's recorded as having
  grace left. If it succeeds, it has removed every other one that it found.

Proved of the commands:
- `init` never replaces an index, or writes an empty one where it finds shards. It only succeeds
  once it has saved an index, or found one with the same settings.
- `set` publishes at most one index, with the settings that it was given and any other as it was. It
  has the same shards, state and generation, and the latest N of the steps, or all if there are
  fewer. If nothing differs, it publishes none. A batch never changes a setting.
- Only a repair takes a shard or a change file as lost, and only if it's missing or fails `verify`'s
  check. Each of the others has passed that check. The new index only names a lost shard if the run
  has saved it again, or found it mended.
- In bringing the old shards along, `inherit` removes nothing, and only saves a shard under the hash
  of its contents. That copying your own files harms none of the program's is only tested.
- `replace` only swaps once it has locked both feeds, has copied the shards and your files as
  `inherit` does, and `verify` has then passed the new one.
- `verify` only passes a feed once it has read every file of the index, and found it as described.
- No command publishes from an index whose `state` is wrong, or removes a shard because of one.
- Once the log has lost a line, or standard output has failed, 101 or 141 takes the place of exit
  code 0 or 1. That the command line uses that log and that code for every run is only tested.
- Writing a shard, switching the index and recovering all need the feed's exclusive lock. A run
  takes it only once, so no other writer comes between its reading and its publishing. `replace`
  takes two locks, and reads neither index until it has both.

Where the proofs stop:
- They're about the file calls that one run makes, and not about what a crash leaves on the disk.
- They take `retired.json` as they find it, and the index too, apart from its `state`. If
  `retired.json` is lost, so is any promise that's longer than the current period. If a step's entry
  is taken out of the index, or a shard's out of one that has no `state`, recovery may remove its
  file at once, and `verify` may still pass.
- "Each product exactly once" begins once the batch has been read into one change for each product.
  It supposes that the old index's shards, other than lost ones, are as it describes them, and
  proves that of the whole new index. It also supposes that no two files have the same hash, and
  that a product's JSON is one line and has its id, which is only tested.
- "Steps lead to the catalog" supposes the same, and that the old index's steps were right, that a
  state stands for one catalog, and that no product's line looks like a deletion. It would hold if
  no step were ever listed. That the right ones are listed is only tested. So is how a deletion is
  spelled, and that the `state` which a partner reads in an index is the right one for its shards.
- A change to single variants is proved to leave the product in the catalog, once and within the
  limit. That its variants come out right is only tested.
- That the hash is SHA-256, and which files count as shards, is only tested. So is that the command
  line runs the right command with the right settings, and exits with 2 or 3 when that fails.

Checked at run time: each index that's read is checked for sizes, overlaps and its state, and each
shard that's read for its hash, its order and its entry. A change file is checked for its hash and
size. Just before a switch, each file of the new index is checked to be there with its stated size,
and it's proved that none is published unchecked.

Only tested:
- Reading and writing JSON, several changes to one product in a batch, changes to single variants,
  and that ids are ordered byte by byte. Generated batches are compared with a plain model, and so
  is every run of up to four changes to one product, from seven samples.
- That a step has as few files as it can, that shards are the same whatever N is, and which steps a
  repair drops. That steps stay right through crashes and a restore.
- What `cat` and `changes` print, including the state that `changes` says it reached.
- That small neighbors are joined, and other shards are left alone.
- That a batch or a `set` is all or nothing, that grace periods hold and that recovery leaves
  nothing behind, through kills, power cuts, stalls, disk errors and overlapping runs. These are
  simulated at each file operation, and real batches are also killed at random as a partner reads.
- What `set` prints, and that a change of settings keeps no file longer than an index promised.
- That an intact shard passes `verify`'s check, what a repair prints, that `verify` passes after
  one, and that it can be killed and repeated. Generated damage is compared with the plain model.
- That a run stays in one feed when another takes its place. This is tried at each file operation.
- That the steps under "Replacing a feed" bring every intact shard along, and keep the promises of
  earlier indexes. A script runs them as written there, on damaged feeds and several in a row.
- That those steps serve one whole catalog at every moment, stop if they must, and put each of your
  files in place. A script runs them beside other commands, with random trees of files and from
  another disk. `replace` is also simulated with kills, power cuts and disk errors.
- That grace holds over a long history. Each simulated one has 150 random events: batches, waits,
  crashes, reboots, and changes of date or settings. After each, a partner fetches every index
  that's in grace.
