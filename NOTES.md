# Notes

## Open questions about the spec
- "A stop request … can't wait beyond its limit" could limit how long the request is held, or how
  long the service may take to obey it. Both are limited: `stop-wait` is the first, and `stop-limit`
  is the second. They both count from the first stop request.

## Rules that must always hold
1. My service is never told to reload unless it's ready.
2. A held reload is delivered once when the service becomes ready, however many were merged into it.
3. Once I ask for a stop, no reload is delivered, not even one that was already held.
4. A stop never waits beyond its limit, whatever the service does and whoever reads its output.
5. Every signal that was observed is in the closing log once, as delivered, merged or dropped, and
   "delivered" means that it was really sent.
6. A table with a gap never starts my service.
