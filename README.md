# Touch Table Attention Report

An HTTP service on Postgres that rebuilds anonymous visits from a museum's touch table taps, and ranks
stories by attention, allowing for the advantage of a prominent screen position.
