# Shared Merge Table Ledger

An HTTP service on Postgres, where teams propose, review and retract the merges of a tokenizer's vocabulary, and training jobs download numbered versions that never change.
