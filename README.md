# Cooling redundancy permits

An HTTP service on Postgres that approves chiller and pump maintenance only when every affected hall could still survive one more equipment failure.
