# Notes

## Open questions about the spec
- **Who declares the exceptions?** The spec doesn't say. The contract may take them from a file that
  the clerks write, from one that the pay program writes, or from both.
- **Is a new copy of an old file "left from an earlier run"?** Linux can't tell it from new work, and
  an honest second run writes the same bytes too. So it's judged by its contents.

## Rules that must always hold
1. Nobody is left out or paid twice: every worker on the time sheets appears exactly once among the
   slips and the exceptions, and nobody else appears there.
2. A total that's off by the smallest coin is refused.
3. A file left from an earlier run is never accepted, whatever the exit status says.
4. Nothing is judged while it's still being written.
5. Outputs are released only if the program succeeded and the whole contract holds. What's released
   is just what was checked, and it appears whole or not at all.
6. A refusal names everyone and everything that's missing.
7. No time sheet, earlier output or earlier release is ever changed or deleted by the wrapper.
