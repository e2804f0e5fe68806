# shardfeed

Publishes a product catalog as size-limited files (shards) and an index that names them. For each
batch of changes, it rewrites only the shards that change, splits full ones, joins small neighbors,
and switches the index in one step while partners go on reading. It runs on Linux.

Build it with `stet build -o tmp/shardfeed`, and put that on your PATH.

```console
$ shardfeed init feed --max-shard-size 10MB --grace 1h
$ shardfeed apply feed - <<'END'
{"op":"put","product":{"id":"mug","title":"Mug","variants":[{"sku":"red"},{"sku":"tan"}]}}
{"op":"put","product":{"id":"cap","title":"Cap","variants":[]}}
END
generation 1: 2 products in 1 shard (0 kept, 1 new, 0 retired)
$ shardfeed apply feed - <<'END'
{"op":"put_variant","id":"mug","variant":{"sku":"red","price":9.50}}
{"op":"delete_variant","id":"mug","sku":"tan"}
{"op":"delete","id":"cap"}
END
generation 2: 1 product in 1 shard (0 kept, 1 new, 1 retired)
$ shardfeed cat feed
{"id":"mug","title":"Mug","variants":[{"price":9.50,"sku":"red"}]}
$ shardfeed verify feed
generation 2: 1 product in 1 shard, all intact
$ shardfeed recover feed
0 shards removed, 1 still in grace
```

Those are the default settings, and all four kinds of change. A product needs an `id` and a list of
`variants`, each with its own `sku`. Any other members are yours. `apply` reads a file, or standard
input for `-`. Prefer a finished file, since a pipe whose writer dies can look like a whole batch.

`recover` removes the shards whose grace period is over, and whatever a crashed run left. `apply`
does that too, so you only need `recover` to get space back between batches. Writers take turns by
an flock on the feed's folder. A run may be killed at any point, and it's safe to repeat.

| Exit code | Meaning |
|-|-|
| 0 | Done. What was published survives a power cut. |
| 1 | The products named on standard error were refused, and stay as they were. The rest are published. |
| 2 | The command line is wrong, or the batch can't be read or has a bad line. Nothing has changed. |
| 3 | The feed is missing or damaged, or the disk failed. The batch is published whole or not at all. |
| 101, 141 | Output couldn't be written, or its pipe was closed. A bug also gives 101. |

## Serving the feed
Serve `feed/public`. A partner fetches `index.json`, and then `shards/NAME` for each name that they
don't have yet. They have at least `grace_seconds` to finish.

```json
{"generation":2,"max_shard_bytes":10000000,"grace_seconds":3600,"shards":[
  {"name":"….jsonl","first_id":"mug","last_id":"mug","products":1,"bytes":67}]}
```

A shard has a line of JSON for each product, in order of id. It's named after its SHA-256, so it can
be cached forever. Serve the index with `Cache-Control: no-store`, since the time that it spends in
a cache comes out of the grace period.

## Size and speed
A run holds its batch, the index and a few shards in memory. With three million products (an 855 MB
batch), the first load took 15 s and 2 GB, and deleting one product took 0.06 s and 23 MB. To use
less memory, load a catalog in several batches.

## What's proved, and what isn't
Proved, for every input:
- In every index, the shards' sizes are within the limit and their ranges of ids don't overlap. A
  new shard has no id twice, and its entry gives its true size and range.
- A product that's put whole is refused exactly when it wouldn't fit in a shard by itself.
- Merging accepted changes into a shard gives the new versions and the untouched products, and
  nothing else. Splitting keeps each product once and whole, and only happens over the limit.
- The function that writes shards saves each under the SHA-256 of its contents.
- The shards that a switch retires are recorded before it. Their grace periods are counted down in
  full, and setting the date or rebooting can't make the count run fast. Reading the clocks and
  the saved record for that count is only tested.
- Recovery never removes a shard that's in the index, or that's recorded as having grace left.

Checked at run time: each index that's read is checked for sizes and overlaps, and each shard that's
read for its hash, its order and its entry.

Only tested:
- That the steps together lose no product or change, join small neighbors and leave other shards
  alone. Generated batches are compared with a plain map.
- Reading and writing JSON, and changes to single variants.
- That a batch is all or nothing, that grace periods hold and that recovery leaves nothing behind,
  through kills, power cuts, stalls, disk errors and overlapping runs. These are simulated at each
  file operation, and the built program is also killed at random while a partner reads.
