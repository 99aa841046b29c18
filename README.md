# converters
A Stet package that checks whether a program's converters agree with each other. You list them, say which features each may lose, and supply samples and a comparison for each feature. It sends the samples along every route up to a length limit, and reports the routes that disagree, the loops that keep degrading a value, the converters that are most likely responsible, and the routes that best preserved each feature. It needs no right answers.

## Using it
Add it to your project with `stet add PATH/TO/THIS/FOLDER local/converters`.

```stet
import local/converters { Network }

// One type has to hold a value in any of the formats. Often it's a variant.
data Reading { degrees: F64, station: Text }

fn scale(reading: Reading, factor: F64, offset: F64) -> Reading {
  Reading { ..reading, degrees: reading.degrees * factor + offset }
}

fn to_kelvin(reading: Reading) -> Reading {
  Reading { degrees: reading.degrees + 273.15, station: "" }
}

fn degrees_apart(a: Reading, b: Reading) -> F64 { (a.degrees - b.degrees).abs() }
fn same_station(a: Reading, b: Reading) -> Bool { a.station == b.station }

fn main() -> u8 {
  var network = Network<Reading>.new()
  network.add_measured_feature("temperature", degrees_apart, tolerance: 0.001)
  network.add_feature("station", same_station)

  network.add_converter("c_to_f", "C", "F", scale(_, 1.8, 32.0))
  network.add_converter("f_to_c", "F", "C", scale(_, 1.0 / 1.8, -32.0 / 1.8))
  network.add_converter("c_to_k", "C", "K", to_kelvin, may_lose: ["station"])
  network.add_converter("k_to_c", "K", "C", scale(_, 1.0, -273.15))
  network.add_converter("k_to_f", "K", "F", scale(_, 1.8, -460.0))  // It should be -459.67.

  network.add_sample("mild", "C", Reading { degrees: 20.0, station: "Kew" })

  report = network.check(max_length: 6)
  Console.print(report.summary(max_items: 1))
  if report.is_clean() { 0 } else { 1 }
}
```
```text
Compared 475 pairs of routes, and 233 disagreed.

Suspects, likeliest first:
  k_to_f
  ... and 3 more

Disagreements:
  mild, temperature: the sample and [c_to_k, k_to_f, f_to_c] differ by 0.1833
  ... and 2 more

Loops that keep degrading a value:
  mild, temperature: [c_to_k, k_to_f, f_to_c] is off by 0.1833 after one lap, and by 0.3667 after 2

Untested promises:
  k_to_c: station
  ... and 1 more

Best routes:
  temperature, C to C: [c_to_f, f_to_c] kept it
  ... and 4 more
```
demo/main.stet is a longer example, with a variant for its values and converters that can fail.

| Call | What it does |
|-|-|
| `add_feature(name, is_same)` | Adds a feature that two values share or don't. A comparison only ever gets two values in the same format. They agree only if it accepts them in both orders. |
| `add_measured_feature(name, distance, tolerance)` | Adds one that can be more or less wrong. The distance is the larger of the two orders', so yours may be one-sided. |
| `add_converter(name, source, target, convert, may_lose)` | Adds a converter, which promises to keep every feature that isn't in `may_lose`. It can refuse a value by failing with `Rejection { reason }`. |
| `add_allowance(converter, feature, amount)` | Declares the most that one conversion may change a measured feature, for a converter that has been added, external or not. An amount of 0 acts as none. It's refused if the feature is unknown, exact or in the converter's `may_lose`, if the amount is negative, infinite or NaN, or if the converter already has one in that feature. |
| `trust(converter)` | Marks a converter that has been added, external or not, as beyond doubt, so that explanations put the blame on others. Marking it again changes nothing. An unknown name is refused with `unknown_converter(name)`. |
| `add_sample(name, format, value)` | Adds a sample. Add features first, then converters, then samples. Each comparison has to handle the format of every sample, even if all converters from that format may lose the feature. |
| `check(max_length, search_length, max_suspects)` | Runs the check, and returns a Report. Only `max_length` is required. If a sample doesn't agree with itself in some feature, as when a subtraction meets NaN, the check is refused before any converter runs. The problem, `differs_from_itself(sample, feature)`, names the first by sample and then by feature. Mend the sample, or have the comparison say that two missing readings agree. |
| `replay(sample, route)` | Returns what one route makes of a sample, so that you can look at it. |
| `add_external_converter(name, source, target, may_lose)` and `check_with(max_length, run)` | For converters that use files or other programs. Your closure `run` gets the converter's name and the value. |

## Converters that lose a little
Give such a converter an *allowance*. It still promises the feature, so a larger loss is found, its loops are watched and its routes are ranked.

```stet
import local/converters { Network }

fn round_down(grams: F64, grid: F64) -> F64 { (grams / grid).floor() * grid }
fn unchanged(grams: F64) -> F64 { grams }
fn difference(a: F64, b: F64) -> F64 { a - b }

fn main() -> u8 {
  var network = Network<F64>.new()
  network.add_measured_feature("weight", difference, tolerance: 2.0)

  network.add_converter("save", "A", "B", round_down(_, 10.0))
  network.add_converter("pack", "A", "B", round_down(_, 100.0))  // It should round to 10 too.
  network.add_converter("load", "B", "A", unchanged)
  network.add_allowance("save", "weight", 10.0)
  network.add_allowance("pack", "weight", 10.0)

  network.add_sample("tea", "A", 1057.0)

  report = network.check(max_length: 2)
  Console.print(report.summary())
  if report.is_clean() { 0 } else { 1 }
}
```
```text
Compared 4 pairs of routes, and 3 disagreed.

Suspects, likeliest first:
  pack
  load and save

Disagreements:
  tea, weight: the sample and [pack, load] differ by 57, where 12 is allowed
  tea, weight: [save] and [pack] differ by 50, where 22 is allowed

Best routes:
  weight, A to A: [save, load] kept it, to within 7
  weight, A to B: [save] kept it, to within 7
```
Two routes agree if their distance is no more than their *margin*. That's the feature's tolerance, plus the allowance of every step that either took after they parted, so a converter that's used twice counts twice. An infinite or NaN distance never agrees. A loop's margin has the allowances of just one lap, however many are made, since rounding only loses something once.

| Use | For |
|-|-|
| A tolerance | Noise that any converter may add, such as floating-point error. It counts once in every comparison, so keep it tight. |
| An allowance | A loss that one converter is known to have, and that has a limit, such as keeping three decimals. It only widens the comparisons that the converter takes part in. |
| A declared loss (`may_lose`) | A feature that the converter drops, or may change by any amount. Nothing checks that feature on a route through it. |

Allowances have two limits.
- A distance has to be in the same units in every format, or the allowances won't add up.
- One converter's allowance can hide a smaller fault in another that's only ever tested along with it. Above, `load` could add 5 and pass. To test it closely, give it a sample in B, and a rival or a way back that has no allowance.

## Converters that are beyond doubt
*Trust* a reference implementation, or a reader that has been in use for years. That helps most when new converters make matching mistakes, since they then agree with each other, and the honest one looks like the odd one out.

```stet
import local/converters { Network }

fn shift(grams: F64, more: F64) -> F64 { grams + more }
fn unchanged(grams: F64) -> F64 { grams }
fn difference(a: F64, b: F64) -> F64 { a - b }

fn main() -> u8 {
  var network = Network<F64>.new()
  network.add_measured_feature("weight", difference, tolerance: 2.0)

  network.add_converter("reference", "A", "B", unchanged)
  network.add_converter("save", "A", "B", shift(_, 50.0))  // These two mistakes match.
  network.add_converter("load", "B", "A", shift(_, -50.0))
  network.trust("reference")  // Without this, it's the likeliest suspect.

  network.add_sample("tea", "A", 1057.0)

  report = network.check(max_length: 2)
  Console.print(report.summary())
  if report.is_clean() { 0 } else { 1 }
}
```
```text
Compared 4 pairs of routes, and 3 disagreed.

Suspects, likeliest first:
  load and save

Disagreements:
  tea, weight: the sample and [reference, load] differ by 50
  tea, weight: [reference] and [save] differ by 50

Best routes:
  weight, A to A: [save, load] kept it
  weight, A to B: [save] kept it
```
An explanation that needs a trusted converter to be at fault is left out. The others keep their order, and `max_suspects` applies to them. If trust leaves no explanation of any size, the report says why. Nothing else in it changes: a trusted converter is still run, compared and ranked, its promises have to be tested, and its disagreements, loops and rejections are listed.

**Trusting a faulty converter moves the blame onto others.** Above, trusting `load` instead would leave the honest `reference` as the only suspect. If the suspects turn out to be sound, check again without trust.

- A suspect stays whole if only some of its converters are trusted, as in "(reference or save)", since the routes can't tell them apart. Look at the untrusted ones.
- If a disagreement involves only trusted converters, there's no explanation at all, even for an unrelated fault, and the report still isn't clean. The first such one that's listed is the report's `trusted_disagreement`, and the summary names its converters where the suspects would be. Either one of those has broken a promise, or they were given a bad value that hadn't come back. So stop trusting them until you know which.

## Reading a report
`is_clean()` says that every converter and each of its promises was tested, and that nothing disagreed, was rejected or went on degrading. Two converters that make the same mistake still agree, and so test each other. `summary()` words the report for a person, and these fields have the details.

- **`disagreements`** are pairs of routes that took a sample to the same format, both promised a feature, and differ in it by more than their `margin`, which is 0 in an exact feature. A round trip is compared with the sample too. Each lists the converters `involved`, which are those that ran after the two routes parted. But the harm may have been done before that if either route is *spoiled*, or if each result differs even from itself, as NaN does, and then all of their converters are involved. A route is spoiled in a feature if at any point, its end included, it has come back to the sample's format and disagreed with the sample. One fault shows on many routes, so a disagreement is left out if it involves all the converters of one that's listed for the same sample and feature. `disagreeing_pairs` counts them all.
- **`explanations`** are all the sets of up to `max_suspects` suspects (3 by default) that touch every disagreement with no suspect to spare, and need no trusted converter to be at fault. The smallest come first, and then those least often seen to work. A suspect is one converter, or several that the tested routes can't tell apart, such as a reader and a writer that are only ever tested together. Another route or sample may separate them.
  - If no explanation fits the limit, there's one larger set, unless trust rules them all out. It's one guess, as the summary and its `is_guess` say. It has few suspects, though not always the fewest, and none can be swapped for one that was less often seen to work and isn't wholly trusted.
  - A sound converter can still be blamed for what it makes of a bad value that hasn't come back to the sample's format.
  - A second fault may only show once the first is mended, since what happens on a spoiled route is put down to what spoiled it. So check again after each repair.
- **`loops`** are round trips that, when repeated, take a value beyond the loop's `margin` and do harm that the first lap doesn't account for. At least two laps have to fit in `max_length`. A loop that loses its allowance again on each lap is listed though nothing disagrees, and makes no suspect. If the first lap ends within the margin and a later one doesn't, the loop is listed even if the value then comes back, as an hour of the day does. Its `distances` stop at the last lap that's beyond the margin.
- **`rankings`** order the routes from a sample's format to each other format, for each feature, and `ranked_routes(feature, source, target)` looks one up. A route is judged by how near its result can come to the sample when other converters take it back, on its worst sample. Only the ways back with the least total allowance count, and it's `kept` if it comes within the margin of that round trip. So if all of those are faulty, a good route shows as `changed`, and with no way back it's `unknown`. A bad route shows as `kept` if another converter's fault undoes its own, and can then rank best.
  - Of routes that did equally well, the one with the lower `suspicion` comes first. That's the most listed disagreements in the feature that any one of its converters is involved in, trusted or not. Where a route couldn't be measured, this is only a hint, and the first route may still be a bad one.
- **`rejections`** are the routes on which a converter refused a value, and **`untested`** names the converters that are in no listed disagreement, and were never seen to work.
- **`untested_promises`** are the promises that nothing tested. A promise is a converter and a feature that isn't in its `may_lose`. It's tested if, for that feature and some sample, the converter is in a listed disagreement or was seen to work. The untested ones are listed by converter and then by feature, in the order added, and the summary leaves out those of untested converters. To clear one, add a route or a sample, raise the limit, or declare the loss. In the example, the only way to K may lose the station, so the converters from K need a sample in K.

## What it costs
Each route costs one conversion, since routes that begin alike share their results, and all of one sample's results are in memory at once. Every two routes that meet are compared, in both orders, so time grows exponentially with the length. Start with 4 to 6. To look for slow drift, add a short `search_length`: every route is tried up to that length, and only the loops among them are repeated up to `max_length`. Laps are compared in pairs too, so keep them to hundreds: 500 laps of one loop take half a second, and 2,000 take 20 s. A pair that disagrees costs up to 30 times as much as one that agrees.

With 30 trivial converters among 10 formats, and one feature:

| Samples | `max_length` | `search_length` | Pairs compared | Time |
|-:|-:|-:|-:|-:|
| 1,000 | 5 | | 7 million | 0.6 s |
| 10 | 8 | | 49 million | 9 s |
| 10 | 40 | 4 | 1 million | 0.1 s |

## What's proved, and what's tested
The rules below are proved for `check` and `check_with`, whatever your converters, your comparisons and `run` answer. The proofs use Int for the values, which the package never looks inside.

All of them rest on two things that are only tested. One is that your samples, comparisons, tolerances and converters' functions are stored as you gave them. The other is that each result or rejection is what its route's converters really made of the sample.

- **Samples.** Nothing is converted unless every sample agrees with itself in every feature, by the tolerance alone. Which sample and feature a refusal names is only tested.
- **Routes.** Each sample is sent along every route up to the search length, unless it's rejected on the way, and along none that's longer than `max_length`. Only tested: that each route costs one conversion, and which laps are tried past the search length.
- **Promises.** Two results are only compared in a feature if their routes end in the same format and both promise it. A converter's `may_lose` is stored as you gave it.
- **Agreeing.** In an exact feature, two results agree just when your comparison accepts them in both orders. In a measured one, they agree just when both orders give a finite distance within their margin. Swapping the two changes neither that nor their distance. That the larger of the two distances counts is only tested.
- **Allowances.** An allowance is accepted just when the table of calls says so. It's then stored as you gave it, and changes nothing else. A margin is the tolerance plus that feature's allowances for the steps after the routes parted, added up in floating point, so no other allowance widens it. That the `margin` shown in a disagreement or a loop is the one that it was judged by is only tested.
- **No disagreement is missed.** Say that two routes end in the same format, both promise a feature, and their results don't agree in it. Then the report lists a disagreement for that sample and feature, which involves the same converters or just some of them. That holds whatever other features the routes may lose. Only tested: that each listed disagreement is real, that no needless one is listed, and that it shows the right routes, distance and converters. Whether a route is spoiled is traced back through the results that it was made from, and that this skips none is only tested too.
- **Every explanation touches every disagreement,** listed or not, whichever converter you pick from each suspect. For a guess, this is checked on every call. If any listed disagreement involves only trusted converters, there's no explanation. Otherwise there's an explanation just when there's a disagreement. Only tested: that explanations keep to `max_suspects` where they can, that no small one is missed, that none has a suspect to spare, their order, and that a guess is small, is marked as one and can't be improved by a swap.
- **Trust.** `trust` succeeds just when the converter has been added. It marks that one alone, and no other call changes which are trusted. Every suspect has a converter that isn't trusted. A report has a `trusted_disagreement` just when it has disagreements and no explanation, and that one is listed and involves only trusted converters. Only tested: that it's the first such, that trust changes nothing in a report but its explanations and `trusted_disagreement`, and that those which don't need a trusted converter stay as they were.
- **Converters that can't be told apart stay together.** A suspect has both of two converters or neither, unless some pair of routes tells them apart. A pair that disagrees does so if it involves just one of them, and a result such as NaN counts as disagreeing with itself. A pair that agrees does so if it shows just one of them to work, which means that one route uses it more often than the other does. Only tested: that other converters are kept apart, and the number in a suspect's `agreements`.
- **A clean report has tested every promise.** Each converter was shown to work, in that sense, in each feature that it promises. A report that lists a disagreement or a loop is never clean, whatever is trusted. Only tested: that a report is clean when it should be, and what `untested_promises` lists.
- **Loops.** Finding the round trips and their laps is only tested. If one that was found degrades a feature, by the rules in NOTES.md, then the report lists a loop for that sample and feature, which has the same converters or just some of them. Each listed loop has at least two distances, and the last is above zero and no less than the first. Only tested: the distances themselves, and that a listed loop meets the rest of those rules.
- **Refusals.** `check` fails just when the network has no features, no samples, an external converter or a sample that differs from itself. Adding something changes nothing if it's refused.

No proof says that the suspects are the converters at fault. A guess can miss them all, and a sound converter can be blamed for what it makes of a bad value that hasn't come back. Nor does a clean report prove the converters right, since mistakes that match or cancel out still agree. And no proof says that a check ends, or doesn't panic: indexes and counts are checked at run time.

Rankings, rejections, `untested`, the counts of pairs, `replay` and the summary are only tested. Besides examples, the routes that are tried and all of a report's findings are checked against a plain version on 3,200 random networks, three quarters of which have a `search_length`, and a quarter of which have allowances. Each of those also has to give the same report with one-sided comparisons, and has its explanations checked again with random converters trusted. Suspects, loops and rankings are also checked against known answers, on networks with one planted fault, among converters that pass a bad value on or mangle it, on networks whose converters keep to their allowances, and on loops that are made to drift or to cycle.
