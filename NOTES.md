# Notes

## Open questions
- SPEC.md gives no schema for a member record. A row here is a key and a value, both text, so a
  row that's given another key is a deletion and an insert.
- SPEC.md doesn't say when the feed may be trimmed, so it never is. Only the page log is discarded.

## Rules that must always hold
1. Applying the feed to a plain copy gives exactly the committed table.
2. A row that only moved, or that ends a transaction as it began, produces no event.
3. Work that was rolled back, or never committed, shows neither in the table nor in the feed.
4. A kill or a power cut never makes the feed repeat or skip a transaction.
5. Log that the decoder or the store still needs is never discarded.
6. A transaction that was reported as committed is never lost.
7. A damaged file is reported, and never turned into wrong rows.
