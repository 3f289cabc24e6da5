# Salt Through the Ponds

An HTTP service on Postgres that traces water and salt through a gas field's ponds and treatment plant, and plans pumping that leaves room for a storm.
