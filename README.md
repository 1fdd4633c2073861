# Bought Together Counts

An HTTP service that mines a pet supply chain's receipts for products bought together. SPEC.md
describes it, and NOTES.md has its rules.
