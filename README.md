# shardfeed

shardfeed publishes an online store's product catalog as a *feed*: a folder of files that partners
fetch from your web server. The products are divided among *shards*, which are files within a size
limit, and an *index* names the shards. When you send a batch of changes, shardfeed rewrites only
the shards that change, splits full ones and joins small neighbors. It then switches to a new index
while partners go on reading. It runs on Linux.

Each version of the catalog is a *generation*. An empty feed starts at generation 0, and each batch
that changes the shards adds one.

A shard that the new index no longer names is *retired*. A partner who read the old index may still
need it, so it stays for the *grace period*, which you choose, and is only removed after that.

## Publishing a catalog
Build the program with `stet build -o tmp/shardfeed`, and put it on your PATH, as with
`PATH=$PWD/tmp:$PATH`. Then try this in an empty folder. It starts a feed, publishes two batches,
prints the catalog, checks its files and cleans up.

```console
$ shardfeed init feed --max-shard-size 10MB --grace 1h --keep-changes 0
$ shardfeed apply feed - <<'END'
{"op":"put","product":{"id":"mug","title":"Mug","variants":[{"sku":"red"},{"sku":"tan"}]}}
{"op":"put","product":{"id":"cap","title":"Cap","variants":[]}}
END
generation 1: 2 products in 1 shard (0 kept, 1 new, 0 retired)
$ shardfeed apply feed - <<'END'
{"op":"put_variant","id":"mug","variant":{"sku":"red","price":9.50}}
{"op":"delete_variant","id":"mug","sku":"tan"}
{"op":"delete","id":"cap"}
END
generation 2: 1 product in 1 shard (0 kept, 1 new, 1 retired)
$ shardfeed cat feed
{"id":"mug","title":"Mug","variants":[{"price":9.50,"sku":"red"}]}
$ shardfeed verify feed
generation 2: 1 product in 1 shard, all intact
$ shardfeed recover feed
0 shards removed, 1 still in grace
```

That `init` spells out the default settings, and the batches show all four kinds of change. A
product needs an `id` and a list of `variants`, each with its own `sku`. Any other members are
yours. A product's variants always stay together, so one that's too large for a shard is refused.

`apply` reads a file, or standard input for `-`. Prefer a finished file, since a pipe whose writer
dies can look like a whole batch. A run may be killed at any point, and it's safe to repeat.

**Finish one batch before you start the next.** Writers take turns by an flock on the feed's folder,
but batches that wait for that lock run in any order. All writers have to be on one machine.

`apply` first checks that each file in the index is there, with its stated size. If any isn't, it
names them, publishes nothing and exits with 3. That check reads no contents, so damage of the same
size gets past it, unless the batch needs that shard. `verify` finds it.

`cat` and `verify` take no lock, and rely on the grace period as a partner does. So if they take
longer than that while batches run, they can fail partway, even on a sound feed.

You can repeat `init` with the settings now in force, and it changes nothing. But **if the whole
`public` folder has been lost, `init` starts an empty feed there,** and the next batch becomes the
whole catalog. So don't have a job run it before each batch.

### Getting space back
`recover` removes the shards whose grace period is over, and whatever a crashed run left. `apply`
does that too, so you only need `recover` to get space back between batches.

A grace period only counts the time between runs that both the date and the machine's uptime show,
so it stops while the machine is off. It hardly runs at all on a machine that only exports just
after each boot, and retired shards then pile up. On such a machine, also run `recover` later, such
as just before it shuts down.

### Exit codes
| Exit code | Meaning |
|-|-|
| 0 | Done. What was published survives a power cut. |
| 1 | The products named on standard error were refused, and stay as they were. The rest are published. |
| 2 | The command line is wrong, or the batch can't be read or has a bad line. Nothing has changed. |
| 3 | The feed is missing or damaged, or the disk failed. The batch is published whole or not at all. |
| 4 | `changes`, described below, found no step from that state, so fetch the shards. |
| 101, 141 | Output or a message couldn't be written, or its pipe was closed. A bug also gives 101. |
| 102 | Memory ran out. The batch is published whole or not at all. |

With 0 or 1, everything that the run had to report was written. If a line on standard error is lost,
101 or 141 takes the place of those two codes and no others, and what was published stays published.

## Serving the feed
Serve `feed/public`. A partner fetches `index.json`, and then `shards/NAME` for each name that they
don't have yet. They have at least `grace_seconds` to finish.

```json
{"generation":2,"max_shard_bytes":10000000,"grace_seconds":3600,"shards":[
  {"name":"….jsonl","first_id":"mug","last_id":"mug","products":1,"bytes":67}],
 "keep_changes":0,"state":"…","changes":[]}
```

A shard has a line of JSON for each product, in order of id. It's named after its SHA-256, so it can
be cached forever. Serve the index with `Cache-Control: no-store`, since the time that it spends in
a cache comes out of the grace period.

New shards follow the umask of the run that writes them. Under 077, a web server that runs as
another user may be unable to read them, though `apply` and `verify` succeed. A umask of 022 works.

## Fetching only what changed
With `--keep-changes N`, each generation has a *step*: a line for each product that differs from
the generation before, in order of id. The lines are in *change files*, which are limited,
named, served, checked, retired and inherited as shards are. Only `recover` counts them as shards.
The index lists the latest steps, oldest first: at most N, which total fewer bytes than the shards
do.

```json
"keep_changes":100,"state":"…","changes":[{"from":"…","files":[{"name":"….jsonl","bytes":58}]}]
```

`state` is the SHA-256 of the index's shard names in order, each followed by a newline, and `from`
is the state before that step. A partner remembers the state that they last reached, and catches up
so:

1. Fetch `index.json`. If its `state` is the remembered one, there's nothing to do.
2. Find the **last** step whose `from` is that state. If there's none, fetch the shards instead.
3. Fetch `shards/NAME` for each file of that step and of all later ones, and apply the lines in
   order. A line with an `id` is a whole product. Any other is `{"deleted":"ID"}`. Go by `id`, since
   a product may have a `deleted` member of its own.
4. Save the new catalog and that index's `state` together.

`changes FEED STATE` prints those same lines:

```console
$ shardfeed init store --keep-changes 100
$ shardfeed apply store - <<'END'
{"op":"put","product":{"id":"cap","variants":[]}}
{"op":"put","product":{"id":"hat","variants":[]}}
{"op":"put","product":{"id":"mug","variants":[]}}
END
generation 1: 3 products in 1 shard (0 kept, 1 new, 0 retired)
$ state=$(grep -oP '"state":"\K\w+' store/public/index.json)
$ shardfeed apply store - <<'END'
{"op":"put_variant","id":"mug","variant":{"sku":"red"}}
{"op":"delete","id":"cap"}
END
generation 2: 2 products in 1 shard (0 kept, 1 new, 1 retired)
$ shardfeed changes store $state
{"deleted":"cap"}
{"id":"mug","variants":[{"sku":"red"}]}
shardfeed: reached b02c3c70d88f2c7f269132b84d67262677dffc038377bf3c1c36d3cd0a30d2fa
```

It checks every file that it needs before it prints any, and exits with 3 if one is missing or
damaged. Whenever it exits with 0, it ends by writing the state that its lines lead to on standard
error. Pass that the next time. Like `cat`, it takes no lock, so it can fail partway if it takes
longer than the grace period. Check its exit code before you use its lines.

## Changing a feed's settings
`set FEED [--grace PERIOD] [--keep-changes N]` publishes the index with new settings, and prints
those now in force. One that's left out stays as it was, and so do the shards, the state and the
generation. The size limit is fixed.

```console
$ shardfeed set feed --keep-changes 5
grace_seconds 3600, keep_changes 5
$ shardfeed set feed --grace 10m
grace_seconds 600, keep_changes 5
```

- A lower N drops the oldest steps at once. A higher N brings none back.
- **A shorter period frees no space at once.** Partners may still be reading an earlier index, so
  its files stay for as long as it promised. Above, the shards stay for an hour after the second
  `set`, even if a batch retires them sooner. So a very long period can't be taken back.
- A longer period doesn't extend that of the files that only earlier indexes listed.

Those promises are kept in `feed/retired.json`, so don't delete it. `set` takes the lock, and
checks and recovers as `apply` does, but it leaves the index alone if nothing differs. If it's
killed or exits with 3, both settings have changed or neither has, and it's safe to repeat.

## Size and speed
A run holds its batch, the index and a few shards in memory. With three million products (an 855 MB
batch), the first load took 15 s and 2 GB, and deleting one product took 0.06 s and 23 MB. To use
less memory, load a catalog in several batches. A repair took about 1 s more, to read every shard.

With `--keep-changes`, changing 1,000 scattered products there gave a step of 260 KB, and took 3.0 s
in place of 2.6 s. Changing nearly all took 10 s in place of 8 s, and no more memory. A step is
written as the run goes, so it needs room on the disk even if it turns out too large to list.

With three million products in 20,000 shards, `set` took 0.3 s. After a change of grace period,
`retired.json` lists every file until the longer period ends, which added 0.02 s to a small batch.

Replacing that feed, as described below, took 16 s and 25 MB, with 50,000 of the owner's files
(1 GB) to copy as well.

## Repairing a feed
If a shard is missing or damaged and you have no copy, send its products again with `--repair`. That
reads every shard, takes each lost one as holding no products, and publishes the batch on top of
what's left, in one switch. Here the shard that held `c` is gone, and its name is shortened.

```console
$ shardfeed apply feed - --repair <<'END'
{"op":"put","product":{"id":"c","variants":[]}}
END
shardfeed: lost eadee4b9….jsonl: ids c to c, 1 held, 1 put back
generation 1: 3 products in 3 shards (3 kept, 0 new, 0 retired)
```

**Warning: a lost product that the batch doesn't `put` is gone,** and the exit code can still be 0.
A `put_variant` alone is refused. So first run `verify`, look up the range of each bad shard in
`index.json`, and put every product in it, or else put the whole catalog.

"Held" is the old index's count, and "put back" counts the products now published in that range. If
the very same shards come out, as above, their files are put right and the generation stays. A shard
that can't be read for another reason, such as its permissions or a disk error, isn't lost: the run
publishes nothing, and exits with 3.

A repair also names each lost change file, and drops every step that lists it and all older ones. An
empty batch will do, and leaves the generation as it is. If a shard was lost and different shards
come out, no steps are listed, since nobody knows what disappeared.

## If the index is damaged
An index is damaged if it can't be parsed, or if its `state` isn't that of its shards, as when an
entry was taken out or a name changed. Commands then exit with 3, and publish and remove nothing,
even with `--repair`. To get the feed going again, do one of these:

- If you know what was changed in the index, change it back, and run `verify`.
- Otherwise copy a backup to `new`, or `init new` and load the whole catalog there. Then replace the
  feed, as below. Give `new` at least the old grace period, since the old index isn't trusted for
  it.

**Don't put an older `index.json` back by hand.** The newer shards would then look as if they had
never been published, so the next recovery could remove them at once, with no grace period.

Don't delete or recompute `state` to get past the check. The next run would take the index at its
word, and remove the shards that it leaves out. An index from before there was a `state` isn't
checked, until it gains one.

## Replacing a feed
To change the size limit that `init` fixed, or to restore a backup, prepare the other feed in a
folder of its own, here `new`, and run this script.

```sh
if [ ! -L feed ]; then
  shardfeed replace feed --with new --save-as old
else
  flock feed sh -ec '
    shardfeed inherit new feed
    shardfeed verify new
    sync -f new
    ln -sfn new feed'
fi
```

Either way, the new feed goes live all at once, and there's never a moment with no feed. `replace`
takes both feeds' locks, so don't run it under `flock`. It does what `inherit` and `verify` do, and
then swaps the folders, which leaves the old feed at `old`.

Partners may still be reading the old shards, so `inherit` copies each intact one that the new feed
lacks or has damaged. It also records what the old feed has promised them, so each shard stays for
that long at least, whatever the new feed's grace period is.

It copies your files too, such as `.htaccess`, from anywhere in the old feed's folder to the
same place in the new one. They keep their permissions, and their owner if you may set that. If both
feeds have one, the old feed's wins. Don't edit them while the script runs.

The script stops with a message, before the live feed changes, if one feed is inside the other, the
new one fails `verify`, or a file of yours is a socket, is a device or can't be read. Unless `feed`
is a link, it also has these limits:

- **`new` has to be on the same file system,** and can't be a link. To restore a backup from another
  disk, first copy it over, as with `cp -a /mnt/backup new`.
- That file system has to be able to swap two folders. ext4, XFS and Btrfs can, and NFS can't.
- Nothing may be at `old` yet.
- If `new/public` or its `shards` is a link, it has to work after a move, so make it relative.

If `replace` is killed just before the swap, `feed` is unchanged, and it's the **new** feed that's
at `old`. A repeat then changes nothing. So after a crash, see which is which before you delete
either.

If `feed` is a link, `new` stays where it is, on any disk, so give the next one another name. Run
nothing else on `new` while the script runs, since that would start the old shards' grace too soon.

The new feed has its own `generation`, which may be lower, and doesn't get the batches that ran
before the lock was taken. Hold the lock while you make a backup, as in `flock feed cp -a feed
copy`.

If the old feed has lost its folders, first run `mkdir -p feed/public/shards`. If its index is
missing or damaged, `inherit` warns, and takes its grace period to be the new feed's. Don't delete
`retired.json` afterward, since that's where the old promises are kept.

## What's proved, and what's only tested
These are the promises that matter most. Each is proved for every input, within the limits under
"Where the proofs stop".

- **Each product is there exactly once.** A new index gives every product that the batch didn't
  touch, every accepted change and nothing else. A product only disappears if the batch deletes it,
  or a repair finds its shard lost.
- **No new shard is over the size limit,** and each is saved under the hash of its contents.
- **Recovery never removes a shard or a change file that's in the index,** or one that's recorded as
  having grace left.
- **Steps lead to the catalog.** A partner who has the catalog of a listed step's `from`, and
  applies that step and all later ones, has just the products in the shards.

**Surviving a crash is only tested.** The proofs are about the file calls that one run makes, and
not about what a kill or a power cut leaves on the disk.

### Also proved
- A product that's put whole is refused exactly when it wouldn't fit in a shard by itself. One whose
  change is refused stays as it was, and the exit code isn't 0.
- The shards' ranges of ids don't overlap, a new shard's entry gives its true size and range, and
  reading a shard gives all of its lines. Only a shard that's over the limit is split.
- Each shard of a new index was in the old one and isn't lost, or else the run has saved it or found
  it there with the same contents. The run has seen each of the index's files with its stated size.
- A new step has one line for each product that differs, in order of id, in files within the size
  limit. A new generation lists at most N steps, which total fewer bytes than its shards, or else
  none. It lists none if a shard was lost.
- Before a switch, the files that the index gains or loses are recorded in `retired.json`. If the
  period changes, each file of either index is recorded with at least what its index promises. So is
  each file of the old index that `inherit` reads.
- No switch shortens a recorded period, and setting the date or rebooting can't make one run fast.
  A recovery that succeeds has removed each shard that it found neither listed nor in grace.
- `init` never replaces an index, or writes an empty one where it finds shards. It only succeeds
  once it has saved an index, or found one with the same settings.
- `set` publishes at most one index, and none if nothing differs. That index differs just by the
  settings that were given, and by keeping only the latest N steps. A batch never changes a setting.
- `verify` only passes a feed once it has read every file of the index, and found it as described.
  Only a repair takes a file as lost, and it does so just if that's missing or fails the same check.
- `replace` only swaps once it has locked both feeds, `inherit`'s work has ended without an error,
  and `verify` has then passed the new feed.
- No command publishes from an index whose `state` is wrong, or removes a shard because of one.
- Writing a shard, switching the index and recovering all need the feed's exclusive lock. A run
  takes no lock once it has read an index, so no writer comes between its reading and publishing.
- Once the log has lost a line, or standard output has failed, 101 or 141 takes the place of exit
  code 0 or 1.

### Where the proofs stop
- They take `retired.json` as they find it. If it's lost, so is any promise that's longer than the
  current period.
- An index is checked as it's read, but only for sizes, overlaps and its `state`. If a step's entry
  is taken out of it, or a shard's out of one that has no `state`, recovery may remove that file at
  once, and `verify` may still pass. `changes` would then leave that step out.
- "Each product is there exactly once" begins when the batch has been read into one change for each
  product. It supposes that the old shards, other than lost ones, are as their index describes them,
  which is checked for each one that's read. It also supposes that no two files have the same hash,
  and that a product's JSON is one line and has its id.
- "Steps lead to the catalog" supposes the same, and that the old index's steps were right, that a
  state stands for one catalog, and that no product's line looks like a deletion. It would hold if
  no step were ever listed.

### Only tested
- **Crashes and overlapping runs.** Kills, power cuts, stalls and disk errors are simulated at each
  file operation. The tests check that a batch or a `set` is all or nothing, that grace periods
  hold, and that recovery clears away just the leftovers and the files that no index still promises.
  Real batches are also killed at random as a partner reads. Long random histories add reboots, and
  changes of date or settings.
- **Batches.** Generated batches are compared with a plain model. That covers reading and writing
  JSON, several changes to one product, what a change to a variant gives and the order of ids. It
  also checks that small neighbors are joined, and that other shards are left alone.
- **Names.** Only tests show that the hash is SHA-256, which files count as shards, and that the
  `state` that a partner reads is the right one for its index's shards.
- **Steps.** Tests check that the right steps are listed, even through crashes, repairs and a
  restore. They also check how a deletion is spelled, that a step has as few files as it can, and
  that the shards are the same whatever N is.
- **Repairs.** Generated damage is compared with the model. Tests check that an intact shard isn't
  taken as lost, that `verify` passes after a repair, and that one can be killed and repeated.
- **Replacement.** The script under "Replacing a feed" is run as written, on damaged feeds, beside
  other commands and from another disk. It has to bring along each intact shard, promise and file of
  yours, harm none of the program's, and serve one whole catalog throughout or else stop. `replace`
  is also simulated with faults, and so is a run whose feed is replaced at each file operation.
- **The command line.** Tests check that it runs the right command with the right settings, what
  each command prints, that failures give 2 or 3, and that every run notices a lost line.
