# Stock Classes That Hold Steady

An HTTP service on Postgres that classes a retailer's products by their share of margin and the
steadiness of their demand. SPEC.md says what it's for.
