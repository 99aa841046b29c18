# Notes

## Rules that must always hold
1. **Routes.** Every route that was asked for is tried, none is longer than the limit, and routes that begin alike share that work.
2. **Samples.** A report is only ever made from samples that agree with themselves.
3. **Promises.** A feature is compared only across routes that all promise to keep it. Declaring that a converter may lose one feature never excuses a change in another.
4. **Agreeing.** Two routes disagree just when they're further apart than their margin, or infinitely far apart. Neither that nor their distance depends on which came first. An allowance excuses nothing in another feature, or between routes that didn't use its converter after they parted.
5. **Spoiled routes.** A disagreement with a spoiled route involves every converter on both of its routes, so whatever spoiled the value is enough to explain it.
6. **Explanations.** Every suggested set of suspects touches every disagreement that was observed. One that's over the limit on suspects is called a guess, and none of its suspects can be left out, or swapped for one that was less often seen to work and isn't wholly trusted.
7. **Suspects.** Converters that the tested routes can't tell apart are reported together.
8. **Trust.** Trust changes nothing in a report but its explanations and the reason why there are none, so it never makes a report clean. No explanation needs a trusted converter to be at fault, and one that doesn't need that stays as it would be without trust, even if it's a guess. A report that lists a disagreement has an explanation, unless some disagreement involves only trusted converters. Then it names those of the first such one that's listed.
9. **Loops.** A loop is called degrading only if going round again does more harm than going round once. Its margin holds between any two of its laps.
   - If its first lap ends within the margin of the start and a later lap doesn't, it's degrading whatever happens after that. So a longer check never clears it.
   - If its first lap ends beyond the margin, it's degrading if its last lap does too, differs from the first lap, and is no nearer to the start. So +9 and then -9 counts as more harm, since going on changing is all that an exact feature can show. There are two exceptions.
     - The first lap's result differs even from itself, as NaN does. It has then done all the harm that can be seen.
     - The loop cycles. That is, having reached the value that it ends with, it comes back to the start or to its first lap's value, after leaving that. This is judged on the laps that fit, so a loop that would come back later can be reported.
10. **Rankings.** A faulty converter can't clear a route by undoing its own fault on the way back.
11. **Clean reports.** A report is clean only if every promise of every converter was tested, and it lists no degrading loop.

## Other rules
### Describing a network
- A route may visit a format or a converter more than once, and a converter may go from a format to itself.
- Names of features, of converters and of samples each have to be unique. An unknown feature in `may_lose`, a sample in a format that no converter reads, and a negative, infinite or NaN tolerance are refused.
- An allowance with several faults is refused for the first of these: an unknown converter, an unknown feature, an exact feature, a declared loss, a bad amount, an earlier allowance. An allowance of 0 is refused like any other, but if it's accepted then another may follow it.
- A check's other refusals come before that of a sample which differs from itself.
- A panic in a converter or a comparison isn't caught, and ends the check.

### Comparing
- A distance's sign is ignored, and NaN counts as infinitely far.
- A comparison needn't be transitive. A pair counts once, though it's compared in both orders.
- Allowances of 0.1 and 0.2 come to a little more than 0.3. A margin that overflows is infinite, and allows any finite distance.
- Whether a result differs from itself is judged by the tolerance alone. Whether a route is spoiled is judged by its margin with the sample, so a loss within its allowances doesn't spoil it.

### What a report lists
- Disagreements are listed by sample and then by feature, in the order that those were added, and then with the fewest converters first.
- In ranking suspects, being seen to work only counts for a sample and feature that the converter is suspected of spoiling.
- A loop is judged from where a route first goes round it, and not again from a later lap, or with several laps taken as one. It's left out if it has all the converters of one that's listed for the same sample and feature.
- Routes are ranked by standing (`kept`, `unknown`, `changed`), then by most samples converted, least distance, least `suspicion`, least `dissent` from the others in the ranking, and shortest length. A route that visits a format twice isn't ranked, unless it's a round trip that does so only at its end.
- Ways back whose allowances differ only in their order have the same total, and the nearest of them counts.
- A rejection is listed once for each sample, converter and reason, by the first route that met it. That's a shortest one, unless only laps past the search length did.
- A disagreement's or a loop's line in the summary gives its margin only if that's more than the tolerance.
