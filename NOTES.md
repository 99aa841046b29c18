# Notes

## Open questions about the spec
None.

## Rules that must always hold
1. A feature is compared only across routes that all promise to keep it.
2. Declaring that a converter may lose one feature never excuses a change in another.
3. Every suggested set of suspects touches every disagreement that was observed.
4. Converters that the tested routes can't tell apart are reported together.
5. Every route that I asked for is tried, none is longer than my limit, and routes that begin alike share that work.
6. A loop is called degrading only if going round again does more harm than going round once.
7. A faulty converter can't clear a route by undoing its own fault on the way back.
8. A report is clean only if every promise of every converter was tested.
9. Whether two results agree, and how far apart they are, never depends on which came first.
10. A report is only ever made from samples that agree with themselves.
11. Two routes disagree just when they're further apart than their margin, or infinitely far apart. So an allowance excuses nothing in another feature, or between routes that didn't use its converter after they parted.
12. A report that lists a degrading loop is never clean.
13. In a network with no allowances, every margin is the tolerance, and no summary mentions one.
14. No explanation needs a trusted converter to be at fault.
15. Trust changes nothing in a report but its explanations, and what it says of why there are none. So it never makes a report clean.
16. A report that lists a disagreement has an explanation, unless some disagreement involves only trusted converters. Then it names those of the first such one that's listed.
17. A disagreement with a spoiled route involves every converter on both of its routes, so whatever spoiled the value is enough to explain it.
18. An explanation that's over the limit on suspects is called a guess. None of its suspects can be left out, or swapped for one that was less often seen to work and isn't wholly trusted.
19. A loop whose first lap ends within its margin of the start, and a later lap doesn't, is degrading whatever happens after that. So a longer check never clears it.

## Other rules
- A route may visit a format or a converter more than once, and a converter may go from a format to itself.
- Names of features, of converters and of samples each have to be unique. An unknown feature in `may_lose`, a sample in a format that no converter reads, and a negative, infinite or NaN tolerance are refused. So is a check with no features or no samples. A check's other refusals come before that of a sample which differs from itself.
- An allowance with several faults is refused for the first of these: an unknown converter, an unknown feature, an exact feature, a declared loss, a bad amount, an earlier allowance. An allowance of 0 is refused like any other, and otherwise acts as none, so another may follow it.
- Whether a result differs from itself is judged by the tolerance alone. Whether a route is spoiled is judged by its margin with the sample, so a loss within its allowances doesn't spoil it.
- A distance that equals the margin agrees. Its sign is ignored, and NaN counts as infinitely far.
- Allowances are added up in floating point, so 0.1 and 0.2 come to a little more than 0.3. A margin that overflows is infinite, and allows any finite distance.
- A comparison needn't be symmetric or transitive. A pair counts once, though it's compared in both orders.
- Disagreements are listed by sample and then by feature, in the order that those were added, and then with the fewest converters first.
- An agreement speaks for a converter only if one of the two routes uses it more often than the other. In ranking suspects, it only counts for a sample and feature that the converter is suspected of spoiling.
- If the guess that would be made without trust needs no trusted converter, it's the guess with trust too.
- A converter is tested if it's in a listed disagreement or some agreement speaks for it, in any one feature. So one that promises nothing is always untested, and its report isn't clean.
- A loop isn't judged in a feature that it may lose, such as the quality of a JPEG that's saved over and over. To watch such a loop, promise the feature and give the converter an allowance.
- A loop's margin is the tolerance plus the allowances of one lap, and holds between any two of its laps. So a loop can be degrading though no routes disagree, and then it makes no suspect.
- A loop whose first lap already ends beyond its margin from the start degrades a feature if its last lap does too, and also differs from the first. So a value that goes on changing counts as more harm even if it gets no further from the start, as with +9 and then -9. That's all that an exact feature can show. A first lap whose result differs even from itself, as NaN does, has done all the harm that can be seen.
- But such a loop isn't called degrading if its last lap ends nearer to the start than its first, or if it cycles. It cycles if, having reached the value that it ends with, it comes back to the start or to its first lap's value, after leaving that. This is judged on the laps that fit, so a loop that would come back later can be reported.
- A loop is judged from where a route first goes round it. It isn't judged again from a later lap, or with several laps taken as one.
- A loop is left out if it has all the converters of one that's listed for the same sample and feature.
- Ways back whose allowances differ only in their order have the same total, and the nearest of them counts. A rival only disagrees with a route beyond their margin.
- Routes are ranked by standing (`kept`, `unknown`, `changed`), then by most samples converted, least distance, least `suspicion`, fewest rivals that disagree, and shortest length. A route that visits a format twice isn't ranked, unless it's a round trip that does so only at its end.
- A disagreement's or a loop's line in the summary gives its margin only if that's more than the tolerance.
- A rejection isn't a disagreement, and makes no suspect. So a writer whose output every reader rejects isn't suspected.
- A rejection is listed once for each sample, converter and reason, by the first route that met it. That's a shortest one, unless only laps past the search length did.
- A panic in a converter or a comparison isn't caught, and ends the check.
