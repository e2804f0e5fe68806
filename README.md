# shardfeed

Publishes a product catalog as size-limited shards, and rewrites only those that change.
