# What Remains to Prove

An HTTP service on Postgres that tracks competing proofs of interdependent lemmas. See SPEC.md.
