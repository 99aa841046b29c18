# Reviews

## 2027-01-09, at dbc3f01
I called the package from a separate project. Below, values are numbers, and the one feature is a subtraction with a tolerance of 0.001 unless another is given. An *honest* converter changes nothing.

**Tried.** 6,000 random networks mixed allowances, declared losses, rejections, NaN, overflow and a `search_length`. None panicked, every disagreement replayed to its distance, and none involved only honest converters. External converters gave the same summaries, adding converters in reverse gave the same findings, and trust only left out explanations. I also tried 1,500 networks with four planted faults, unit conversions with one wrong factor, empty and odd names, the largest Int as each limit, routes of up to 600 steps, and a rising `max_suspects`.

### Bugs
**1. With more faults than `max_suspects`, the one explanation can name only honest converters, and the least likely ones.**
- Input: one sample, 10, in A. For each i from 0 to 3, add `bad{i}` (B{i} to C{i}, which adds 9), and then the honest `ac{i}` (A to C{i}), `ab{i}` (A to B{i}) and `ba{i}` (B{i} to A). Call `check(2)`.
- Right answer: "(bad0 or ac0) and … and (bad3 or ac3)". The spec asks for the converters most likely responsible, and each `ab{i}` was seen to work, while these never were. The program itself puts this first with `max_suspects: 4`, or with only three such faults.
- What it did: the only explanation is "ab0 and ab1 and ab2 and ab3". No faulty converter is a suspect, and nothing says that this set is less reliable than usual.
- It can also be twice the size that's needed. Take the first network in test/many_faults.stet, which has 13 faults among 90 converters. `check(4)` names 27 suspects, which are the 13 and 14 honest ones, though the spec asks for small sets. With `max_suspects: 13` it names just the 13.
- Of the 1,500 networks with four faults, 1,242 got one larger set at length 4, and 211 of those sets left out a fault.

**2. Raising `max_suspects` makes a small check take minutes, for an answer of a few lines.** A user would raise it to see every explanation, or to get round bug 1, and README.md's costs don't mention it.
- Input: formats 0 to 9, with a converter from each to each other, and a sample of 10 in each. Only the one from 0 to 1 is faulty, and adds 1. Call `check(3, max_suspects: 30)`.
- Right answer: three explanations, in seconds. A limit of 18 finds as many in 1.2 s, and the comparisons take under 0.1 s.
- What it did: it took 125 s.
- Another input: one sample in A, and n other formats that each have a writer from A that adds 1, an honest writer and an honest reader. `check(2, max_suspects: n)` returns one explanation. That takes 3 s for n = 20 and 71 s for 24, which has only 1,200 pairs of routes. For 26 I stopped it after nearly five minutes.

### For the owner to decide
These follow README.md or NOTES.md, but could hurt a user. The first matters most.

1. **One faulty converter can make honest ones disagree, and then every explanation blames an honest one too.** Its bad value is sent on, and only the converters after two routes parted are involved.
   - Take the six multiplications among m, km and ft, with the sample 42195 m, where `m_to_km` multiplies by 1000 instead of dividing. `check(4)` puts "m_to_km" first, by itself. At length 5 the value reaches 4e16, where rounding makes two routes differ by 16. The first explanation is then "km_to_m and m_to_km", and none has `m_to_km` alone. With the fault mended, the report is clean.
   - With the five sound converters trusted, there's no explanation at all, and README.md tells the user that one of those five has broken a promise.
   - The same happens if a fault takes 128 to 32640 and a sound converter clips to 255, or if a fault makes NaN and another converter stores that as 0.
   - Should a disagreement on a value that's already known to be spoiled also involve the converters that spoiled it?
2. **A disagreement among trusted converters removes every suspect, and the summary doesn't say why.** This is the second open question in NOTES.md. As above, it can happen when the trust is deserved.
3. **Mistakes that cancel give a clean report.** If `save` adds 50 and `load` takes 50 off, with no other converter and samples in both formats, the report is clean, and says that `[save]` "kept it". README.md's words on `is_clean()` only warn of converters that make the same mistake.
4. **The best route can be the one that lost most.** With a tolerance of 2, take the sample 1057, `rough` (A to B, which rounds down to 100 and has an allowance of 100), `near` (A to B, which adds 3) and an honest way back. `[rough]` is best, 57 off, ahead of `[near]`, 3 off. The spec asks for the routes that best preserved a feature.
5. **A short `search_length` can give a clean report though a loop drifts.** Take all six converters among a, b and c, with samples in a and b and a tolerance of 2, where `ab` adds 0.1 and `ba` takes it off. `check(90, search_length: 2)` is clean, and a search of 3 isn't. The report doesn't say that the loops through all three formats were never tried.
6. **A writer whose output every reader rejects isn't suspected.** The summary shows the readers failing, and calls the writer untested.
7. **A converter that may lose every feature keeps the report from ever being clean,** and README.md's advice to declare the loss doesn't help.
8. **The summary's four digits can hide a disagreement's size.** A distance of 10.0001 with a margin of 10 prints as "differ by 10, where 10 is allowed".
