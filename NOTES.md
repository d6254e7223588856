# Notes

## Open questions about the spec
- **Who supplies the evaluator?** Each worker names it on its own command line. If the shared folder
  named it, anyone who can write there could run code as everybody else.
- **How do ties rank?** The score that was recorded first ranks higher. So a level full of equal
  scores promotes its usual fraction, and not all or none.
- **What if the evaluator itself fails or hangs?** That's no score either, since the fault may be
  the machine's. The trial stays open for other workers.

## Rules that must always hold
1. A setting is promoted from a level at most once.
2. A setting is promoted only if it ranked in the top fraction of the results then recorded.
3. Scores from different levels are never compared.
4. A killed worker's trial is retried, and never counts as a score.
5. No trial is run by two workers at once, or scored twice.
6. A recorded score or promotion is never changed or lost, so its evidence can always be shown.
7. Workers don't finish while a setting is untried, or has earned a promotion that it hasn't had.
