# Notes

## Open questions about the spec
- SPEC.md doesn't say how an optimizer announces a layout, how a checker answers, or how the price
  is stated. README.md gives what was chosen.
- Only the checker knows what a whole layout looks like. The wrapper refuses a file that it can see
  is being written, but one that was closed halfway looks finished. Is the breeders' checker strict
  about missing plots? It has to be.
- Should there be a time limit if no layout is ever valid? There's no rate to weigh then, so the
  wrapper waits, unless `--max-time` is given.

## Rules that must always hold
1. I get the best-scoring layout that passed my checker, and the earliest one if several tie.
2. What I get is byte for byte what my checker saw, whatever the optimizer did to its file later.
3. An invalid or half-written layout is never delivered, and never buys the optimizer more time.
4. A layout that's announced while the optimizer is shutting down still counts.
5. The optimizer isn't stopped for its price while its recent gains are worth more than the wait,
   and it is stopped once they aren't.
6. Nothing is left running when the wrapper ends, and a crash never leaves me part of a layout.
