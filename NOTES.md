# Notes

## Open questions
- **Is it right to refuse a batch that's larger than the bucket?** SPEC.md leaves that to the builder. The wrapper can't split somebody else's command, and letting the batch through whole would rush the printer, so it's refused at once, and the caller has to split it.
- **Should labels be counted when a command starts, or when it ends?** SPEC.md limits "the decision to let a job go", so they're counted at the start. A command that holds its labels back for a long time can therefore send them just ahead of the next job's.

## Rules that must always hold
1. **The printer is never rushed.** In any stretch of time, all callers together are let go with no more than the burst, plus one label for each interval that has passed.
2. **Changing the clock or restarting the machine gives nobody extra labels.**
3. **A killed job never holds up the line,** even if its process number is reused, or it died while saving.
4. **Nobody jumps the queue,** so a big batch gets its turn however many small ones keep coming.
5. **Commands run one at a time, and only once their labels are on record.**
6. **My command behaves as it does without the wrapper:** the same arguments, input, output and exit status.
