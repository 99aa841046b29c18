# Reviews

## 2027-01-09, at dbc3f01
I called the package from a separate project. Below, values are numbers, and the one feature is a subtraction with a tolerance of 0.001 unless another is given. An *honest* converter changes nothing.

**Tried.** 6,000 random networks mixed allowances, declared losses, rejections, NaN, overflow and a `search_length`. None panicked, every disagreement replayed to its distance, and none involved only honest converters. External converters gave the same summaries, adding converters in reverse gave the same findings, and trust only left out explanations. I also tried 1,500 networks with four planted faults, unit conversions with one wrong factor, empty and odd names, the largest Int as each limit, routes of up to 600 steps, and a rising `max_suspects`.

### Bugs
**1. With more faults than `max_suspects`, the one explanation can name only honest converters, and the least likely ones.**
- Input: one sample, 10, in A. For each i from 0 to 3, add `bad{i}` (B{i} to C{i}, which adds 9), and then the honest `ac{i}` (A to C{i}), `ab{i}` (A to B{i}) and `ba{i}` (B{i} to A). Call `check(2)`.
- Right answer: "(bad0 or ac0) and … and (bad3 or ac3)". The spec asks for the converters most likely responsible, and each `ab{i}` was seen to work, while these never were. The program itself puts this first with `max_suspects: 4`, or with only three such faults.
- What it did: the only explanation is "ab0 and ab1 and ab2 and ab3". No faulty converter is a suspect, and nothing says that this set is less reliable than usual.
- It can also be twice the size that's needed. Take the first network in test/many_faults.stet, which has 13 faults among 90 converters. `check(4)` names 27 suspects, which are the 13 and 14 honest ones, though the spec asks for small sets. With `max_suspects: 13` it names just the 13.
- Of the 1,500 networks with four faults, 1,242 got one larger set at length 4, and 211 of those sets left out a fault.

**2. Raising `max_suspects` makes a small check take minutes, for an answer of a few lines.** A user would raise it to see every explanation, or to get round bug 1, and README.md's costs don't mention it.
- Input: formats 0 to 9, with a converter from each to each other, and a sample of 10 in each. Only the one from 0 to 1 is faulty, and adds 1. Call `check(3, max_suspects: 30)`.
- Right answer: three explanations, in seconds. A limit of 18 finds as many in 1.2 s, and the comparisons take under 0.1 s.
- What it did: it took 125 s.
- Another input: one sample in A, and n other formats that each have a writer from A that adds 1, an honest writer and an honest reader. `check(2, max_suspects: n)` returns one explanation. That takes 3 s for n = 20 and 71 s for 24, which has only 1,200 pairs of routes. For 26 I stopped it after nearly five minutes.

### For the owner to decide
These follow README.md or NOTES.md, but could hurt a user. The first matters most.

1. **One faulty converter can make honest ones disagree, and then every explanation blames an honest one too.** Its bad value is sent on, and only the converters after two routes parted are involved.
   - Take the six multiplications among m, km and ft, with the sample 42195 m, where `m_to_km` multiplies by 1000 instead of dividing. `check(4)` puts "m_to_km" first, by itself. At length 5 the value reaches 4e16, where rounding makes two routes differ by 16. The first explanation is then "km_to_m and m_to_km", and none has `m_to_km` alone. With the fault mended, the report is clean.
   - With the five sound converters trusted, there's no explanation at all, and README.md tells the user that one of those five has broken a promise.
   - The same happens if a fault takes 128 to 32640 and a sound converter clips to 255, or if a fault makes NaN and another converter stores that as 0.
   - Should a disagreement on a value that's already known to be spoiled also involve the converters that spoiled it?
2. **A disagreement among trusted converters removes every suspect, and the summary doesn't say why.** This is the second open question in NOTES.md. As above, it can happen when the trust is deserved.
3. **Mistakes that cancel give a clean report.** If `save` adds 50 and `load` takes 50 off, with no other converter and samples in both formats, the report is clean, and says that `[save]` "kept it". README.md's words on `is_clean()` only warn of converters that make the same mistake.
4. **The best route can be the one that lost most.** With a tolerance of 2, take the sample 1057, `rough` (A to B, which rounds down to 100 and has an allowance of 100), `near` (A to B, which adds 3) and an honest way back. `[rough]` is best, 57 off, ahead of `[near]`, 3 off. The spec asks for the routes that best preserved a feature.
5. **A short `search_length` can give a clean report though a loop drifts.** Take all six converters among a, b and c, with samples in a and b and a tolerance of 2, where `ab` adds 0.1 and `ba` takes it off. `check(90, search_length: 2)` is clean, and a search of 3 isn't. The report doesn't say that the loops through all three formats were never tried.
6. **A writer whose output every reader rejects isn't suspected.** The summary shows the readers failing, and calls the writer untested.
7. **A converter that may lose every feature keeps the report from ever being clean,** and README.md's advice to declare the loss doesn't help.
8. **The summary's four digits can hide a disagreement's size.** A distance of 10.0001 with a margin of 10 prints as "differ by 10, where 10 is allowed".

## 2027-01-09, at 5f6951a
This review looked where the one above didn't, and uses its terms. Each time is from one run.

**Tried.** A separate project that imports the package passed `stet release`, both with the demo's variant and with bytes, `check_with` and a converter that uses files. I also tried a flaky external converter, a `run` that fails with a Problem, values of a megabyte, functions with large tables, the largest F64 as an allowance, hubs, chains, rings, formats with no way back, and loops that cycle or wrap. On 6,000 random networks, each with six kinds of lone fault in turn, nothing panicked, no honest loop was listed, and no route through the fault was `kept`. Where routes disagreed, the first explanation had the fault in all but three checks.

### Bugs
**1. The best route to an export-only format can go through the converter that the same report shows to be faulty.**
- Input: one sample, 10, in A. Add `bad` (A to B, which adds 50), and then the honest `good` (A to B), `load` (B to A) and `export` (B to C). Call `check(4)`.
- Right answer: the best route from A to C is `[good, export]`. The spec asks for the routes that best preserved a feature, and the two routes differ only in their first step. The report itself rates `[good]` as `kept(0)` and `[bad]` as `changed(50)`, and has `bad` alone as its likeliest suspect.
- What it did: "Best routes" has "A to C: [bad, export] couldn't be measured", and `ranked_routes` puts that route first. Lengths 2 and 8 give the same, and adding `good` before `bad` gives the right answer. With an honest converter from C to B too, it still happens at length 3.
- Another input, where it's no tie: the honest `ab`, `ac`, `ad`, `ae`, `dc`, `ec` and `db` go between the formats that they name, and `cb` adds 50. With one sample in A, `check(4)` has `cb` alone as its likeliest suspect. Yet all three routes through `cb` rank above `[ab]` and `[ad, db]`, and the best is `[ac, cb]`.
- Both keep to the order in NOTES.md, so that rule would have to change too.

### For the owner to decide
These follow NOTES.md or README.md, but could hurt a user. The first matters most.

1. **A drift in a value that wraps round gives a clean report, if the length is long enough.** Take an hour of the day, compared the short way round the clock, with the sample 10. `save` (A to B) adds an hour and has an allowance of 1, and `load` (B to A) is honest. With `search_length: 2`, lengths 8, 24 and 44 list the loop. Lengths 46, 48, 50, 60, 100 and 200 are clean, though the hour was 12 off on the way. The rule on cycles excuses it, but README.md says that a loop which loses its allowance on each lap is listed, and suggests a long `max_length` to find drift. Headings and longitudes wrap too. Should a cycle be excused if it goes beyond its margin and nothing else reports it?
2. **A route that rejects nearly every sample can be best.** Take the samples 1 to 100 in A. `picky` (A to B) rejects all but 1, `full` (A to B) is honest, and `load` (B to A) rejects only 100. `check(4)` says "A to B: [picky] kept it". `[full]` converted all 100 and was seen to keep 99, but the one that couldn't be taken back makes it `unknown`.
3. **Adding an honest converter gets a loop that only cycles called degrading, and a longer limit doesn't clear it.** Take the text "rgb" in A, with an exact feature. `rot` (A to B) moves the first letter to the end, and `back` (B to A) is honest. No loop is listed at lengths 7 to 18. With an honest `good` (A to B) too, one is listed at each of them. At 12 it's "[back, rot] after [rot, back, rot, back, rot, back, good]", judged on the two laps that fit. That entry gives "rgb", and the same check takes "rgb" round that loop five times after `[good]`, where it cycles.
4. **Honest converters are suspected if a sound sample is infinite in another format.** Take `to_db` (10 log10 x) and its inverse, with the sample 0. At length 4, `[to_db]` and `[to_db, from_db, to_db]` both give minus infinity, and are said to "differ by inf". The sample agrees with itself, so the check isn't refused, and nothing tells the user that the comparison is what needs mending.
5. **README.md's settings for slow drift take minutes on a hub.** Take one format with an honest writer and reader for each of 40 others, and one sample in it. `check(40, search_length: 4)` took 245 s, where the table has 0.1 s for those limits on its own network. With 20 other formats it took 6 s. On the 40, a `search_length` of 2 took 0.02 s, so the README could advise that for a hub.
6. **There's no way to look at a disagreement's values if its route has an external converter.** `replay` refuses with `needs_runner`, and the report holds no values. README.md's table doesn't mention that.
