# Relay Exchange Judge

An HTTP service, on Postgres, that rules on the exchanges of swimming relays. SPEC.md is its brief.
