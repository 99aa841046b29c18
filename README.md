# converters
A program that handles many formats or coordinate systems collects converters that ought to agree. This Stet package checks whether they do, and needs no right answers from you. You list the converters, say what each may lose, and supply some samples and a way to compare two values. The package sends the samples through the converters in every way that it can, up to a length that you choose. It reports the routes that disagree, the loops that keep degrading a value, the converters that are most likely responsible, and the routes that best preserved each feature.

## Running a check
Add the package to your project with `stet add PATH/TO/THIS/FOLDER local/converters`. Then save this program as src/main.stet, and run it with `stet run src/main.stet`. It checks five converters of temperatures, one of which has a wrong constant, and prints the summary that's shown below it.

```stet
import local/converters { Network }

// One type has to hold a value in any of the formats. Often it's a variant.
data Reading { degrees: F64, station: Text }

fn scale(reading: Reading, factor: F64, offset: F64) -> Reading {
  Reading { ..reading, degrees: reading.degrees * factor + offset }
}

fn to_kelvin(reading: Reading) -> Reading {
  Reading { degrees: reading.degrees + 273.15, station: "" }
}

fn degrees_apart(a: Reading, b: Reading) -> F64 { (a.degrees - b.degrees).abs() }
fn same_station(a: Reading, b: Reading) -> Bool { a.station == b.station }

fn main() -> u8 {
  var network = Network<Reading>.new()
  network.add_measured_feature("temperature", degrees_apart, tolerance: 0.001)
  network.add_feature("station", same_station)

  network.add_converter("c_to_f", "C", "F", scale(_, 1.8, 32.0))
  network.add_converter("f_to_c", "F", "C", scale(_, 1.0 / 1.8, -32.0 / 1.8))
  network.add_converter("c_to_k", "C", "K", to_kelvin, may_lose: ["station"])
  network.add_converter("k_to_c", "K", "C", scale(_, 1.0, -273.15))
  network.add_converter("k_to_f", "K", "F", scale(_, 1.8, -460.0))  // It should be -459.67.

  network.add_sample("mild", "C", Reading { degrees: 20.0, station: "Kew" })

  report = network.check(max_length: 6)
  Console.print(report.summary(max_items: 1))
  if report.is_clean() { 0 } else { 1 }
}
```
```text
Compared 475 pairs of routes, and 233 disagreed.

Suspects, likeliest first:
  k_to_f
  ... and 3 more

Disagreements:
  mild, temperature: the sample and [c_to_k, k_to_f, f_to_c] differ by 0.1833
  ... and 2 more

Loops that keep degrading a value:
  mild, temperature: [c_to_k, k_to_f, f_to_c] is off by 0.1833 after one lap, and by 0.3667 after 2

Untested promises:
  k_to_c: station
  ... and 1 more

Best routes:
  temperature, C to C: [c_to_f, f_to_c] kept it
  ... and 4 more
```
demo/main.stet is a longer example, with a variant for its values and converters that can fail.

## How a check works
A *feature* is something about a value that converters ought to keep, such as a temperature. An *exact* feature is either the same in two values or not. A *measured* one has a distance, and a *tolerance* for noise. Each converter *promises* to keep every feature that it doesn't declare it may lose.

A *route* is a chain of converters that starts at a sample. When two routes end in the same format, their results are compared in each feature that both of them promise. A route that comes back to the sample's format is compared with the sample too. A chain that ends in the format where it began is a *loop*, and the check repeats it for as many *laps* as fit, to see whether the value keeps degrading.

If the results differ, that's a *disagreement*. It *involves* the converters that could have caused it, which are usually those that ran after the two routes parted. If the results agree, then a converter that one route uses more often than the other has been *seen to work*. One that both routes use equally hasn't, since it may have made the same mistake on both.

A *suspect* is one converter, or several that the tested routes can't tell apart, such as a reader and a writer that are only ever tested together. An *explanation* is a set of suspects that *touches* every disagreement, which means that each disagreement involves at least one of them.

## The calls
Add the features first, then the converters, and then the samples. A call that's refused fails with a `Problem`.

| Call | What it does |
|-|-|
| `add_feature(name, is_same)` | It adds an exact feature. A comparison only ever gets two values in the same format, and they agree only if it accepts them in both orders. |
| `add_measured_feature(name, distance, tolerance)` | It adds a measured feature. The distance is measured in both orders and the larger counts, so yours may be one-sided. |
| `add_converter(name, source, target, convert, may_lose)` | It adds a converter, which promises every feature that isn't in `may_lose`. The converter can reject a value by failing with `Rejection { reason }`. |
| `add_external_converter(name, source, target, may_lose)` | It adds a converter that uses files or other programs. Only `check_with` can run one. |
| `add_allowance(converter, feature, amount)` | It declares the most that one conversion may change a measured feature. An amount of 0 acts as none. It's refused if the converter or the feature is unknown, if the feature is exact or in the converter's `may_lose`, if the amount is negative, infinite or NaN, or if the converter already has an allowance in that feature. |
| `trust(converter)` | It marks a converter as beyond doubt, so that explanations put the blame on others. Marking one again changes nothing, and an unknown name is refused. |
| `add_sample(name, format, value)` | It adds a sample. Each comparison has to handle the format of every sample, even if all converters from that format may lose the feature. |
| `check(max_length, search_length, max_suspects)` | It runs the check and returns a `Report`. Only `max_length` is required, and 4 to 6 is a good start. If you give a shorter `search_length`, every route is tried up to that length, and only the loops among them are repeated up to `max_length`. That's a way to look for slow drift. |
| `check_with(max_length, run, search_length, max_suspects)` | It does the same, and calls your closure `run` with an external converter's name and its input. |
| `replay(sample, route)` | It returns what one route makes of a sample, so that you can look at the value. |

A check is refused if there are no features or no samples. It's also refused, before any converter runs, if a sample doesn't agree with itself in some feature, as when a subtraction meets NaN. The problem, `differs_from_itself(sample, feature)`, names the first by sample and then by feature. Mend the sample, or have the comparison say that two missing readings agree.

## Converters that lose a little
Give such a converter an *allowance*, whether or not it's external. It still promises the feature, so a larger loss is found, its loops are watched and its routes are ranked.

```stet
import local/converters { Network }

fn round_down(grams: F64, grid: F64) -> F64 { (grams / grid).floor() * grid }
fn unchanged(grams: F64) -> F64 { grams }
fn difference(a: F64, b: F64) -> F64 { a - b }

fn main() -> u8 {
  var network = Network<F64>.new()
  network.add_measured_feature("weight", difference, tolerance: 2.0)

  network.add_converter("save", "A", "B", round_down(_, 10.0))
  network.add_converter("pack", "A", "B", round_down(_, 100.0))  // It should round to 10 too.
  network.add_converter("load", "B", "A", unchanged)
  network.add_allowance("save", "weight", 10.0)
  network.add_allowance("pack", "weight", 10.0)

  network.add_sample("tea", "A", 1057.0)

  report = network.check(max_length: 2)
  Console.print(report.summary())
  if report.is_clean() { 0 } else { 1 }
}
```
```text
Compared 4 pairs of routes, and 3 disagreed.

Suspects, likeliest first:
  pack
  load and save

Disagreements:
  tea, weight: the sample and [pack, load] differ by 57, where 12 is allowed
  tea, weight: [save] and [pack] differ by 50, where 22 is allowed

Best routes:
  weight, A to A: [save, load] kept it, to within 7
  weight, A to B: [save] kept it, to within 7
```
Two routes agree if their distance is no more than their *margin*. That's the feature's tolerance, plus the allowance of every step that either took after they parted, so a converter that's used twice counts twice. An infinite or NaN distance never agrees. A loop's margin has the allowances of just one lap, however many laps are made, since rounding only loses something once.

There are three ways to excuse a difference.
- **A tolerance** is for noise that any converter may add, such as floating-point error. It counts once in every comparison, so keep it tight.
- **An allowance** is for a loss that one converter is known to have, and that has a limit, such as keeping three decimals. It only widens the comparisons that the converter takes part in.
- **A declared loss** (`may_lose`) is for a feature that the converter drops, or may change by any amount. Nothing checks that feature on a route or a loop through it. So to watch the quality of a JPEG that's saved over and over, give the converter an allowance instead.

## Converters that are beyond doubt
*Trust* a reference implementation, or a reader that has been in use for years, whether or not it's external. That helps most when new converters make matching mistakes, since they then agree with each other, and the honest one looks like the odd one out.

```stet
import local/converters { Network }

fn shift(grams: F64, more: F64) -> F64 { grams + more }
fn unchanged(grams: F64) -> F64 { grams }
fn difference(a: F64, b: F64) -> F64 { a - b }

fn main() -> u8 {
  var network = Network<F64>.new()
  network.add_measured_feature("weight", difference, tolerance: 2.0)

  network.add_converter("reference", "A", "B", unchanged)
  network.add_converter("save", "A", "B", shift(_, 50.0))  // These two mistakes match.
  network.add_converter("load", "B", "A", shift(_, -50.0))
  network.trust("reference")  // Without this, it's the likeliest suspect.

  network.add_sample("tea", "A", 1057.0)

  report = network.check(max_length: 2)
  Console.print(report.summary())
  if report.is_clean() { 0 } else { 1 }
}
```
```text
Compared 4 pairs of routes, and 3 disagreed.

Suspects, likeliest first:
  load and save

Disagreements:
  tea, weight: the sample and [reference, load] differ by 50
  tea, weight: [reference] and [save] differ by 50

Best routes:
  weight, A to A: [save, load] kept it
  weight, A to B: [save] kept it
```
An explanation that needs a trusted converter to be at fault is left out. The others keep their order, and `max_suspects` applies to them. A trusted converter is still run, compared and ranked, its promises have to be tested, and its disagreements, loops and rejections are listed.

A suspect stays whole if only some of its converters are trusted, as in "(reference or save)", since the routes can't tell them apart. Look at the untrusted ones.

If a disagreement involves only trusted converters, there's no explanation at all, even for an unrelated fault, and the report still isn't clean. The first such one that's listed is the report's `trusted_disagreement`, and the summary names its converters where the suspects would be. Either one of those has broken a promise, or they were given a bad value that hadn't come back to the sample's format. So stop trusting them until you know which.

## Reading a report
`is_clean()` says that every converter and each of its promises was tested, and that nothing disagreed, was rejected or went on degrading. `summary()` words the report for a person, and these fields have the details.

- **`disagreements`** are the pairs of routes that differ in a feature by more than their `margin`, which is 0 in an exact feature.
  - Each lists the converters `involved`, which are those that ran after the two routes parted. But the harm may have been done before that if either route is *spoiled*, or if each result differs even from itself, as NaN does. Then all of their converters are involved. A route is spoiled in a feature if at any point, its end included, it has come back to the sample's format and disagreed with the sample.
  - One fault shows on many routes, so a disagreement is left out if it involves all the converters of one that's listed for the same sample and feature. `disagreeing_pairs` counts them all.
- **`explanations`** are all those that have up to `max_suspects` suspects (3 by default), have none to spare, and need no trusted converter to be at fault. The smallest come first, and then those least often seen to work. If a suspect has several converters, another route or sample may separate them.
  - If no explanation fits the limit, there's one larger one, unless trust rules them all out. It's a *guess*, as the summary and its `is_guess` say. It has few suspects, though not always the fewest, and none can be swapped for one that was less often seen to work and isn't wholly trusted.
- **`loops`** are the round trips that, when repeated, take a value beyond the loop's `margin` and do harm that the first lap doesn't account for. NOTES.md has the exact rule. A loop that loses its allowance again on each lap is listed though nothing disagrees, and makes no suspect. If the first lap ends within the margin and a later one doesn't, the loop is listed even if the value then comes back, as an hour of the day does. Its `distances` stop at the last lap that's beyond the margin.
- **`rankings`** order the routes from a sample's format to each other format, for each feature, and `ranked_routes(feature, source, target)` looks one up.
  - A route is judged by how near its result can come to the sample when other converters take it back, on its worst sample. Only the ways back with the least total allowance count. The route is `kept` if it comes within the margin of that round trip, `changed` if it doesn't, and `unknown` if there's no way back.
  - Of routes that did equally well, the one with the lower `suspicion` comes first. That's the most listed disagreements in the feature that any one of its converters is involved in, trusted or not.
- **`rejections`** are the routes on which a converter refused a value. A rejection isn't a disagreement, and makes no suspect.
- **`untested_promises`** are the promises that nothing tested. A promise is *tested* if, for its feature and some sample, the converter is in a listed disagreement or was seen to work. The untested ones are listed by converter and then by feature, in the order added. To clear one, add a route or a sample, raise the length, or declare the loss. In the first example, the only way to K may lose the station, so the converters from K need a sample in K.
- **`untested`** names the converters that had none of their promises tested. The summary gives those just one line each, and leaves out their promises.

## Limits
### A report can be clean though a converter is wrong
- Mistakes that cancel give a clean report. If `save` adds 50 and `load` takes 50 off, nothing shows until another route goes around one of them. Two converters that make the same mistake also agree, and so test each other.
- A report can be clean though a loop drifts, if that loop is longer than `search_length` or too few laps fit in `max_length`. At least two have to fit, and enough to take the value beyond its margin.
- One converter's allowance can hide a smaller fault in another that's only ever tested along with it. In the second example, `load` could add 5 and pass. To test it closely, give it a sample in B, and another route to A or a way back to B that has no allowance.

### The suspects can be the wrong ones
- A comparison has to say that equal infinities agree, or sound converters are suspected. A plain subtraction doesn't, as when a sample of 0 becomes minus infinity in decibels.
- A distance has to be in the same units in every format, or the allowances won't add up.
- A writer whose output every reader rejects isn't suspected, unless another route disagrees with it.
- A sound converter can be blamed for what it makes of a bad value that hasn't come back to the sample's format.
- Trusting a faulty converter moves the blame onto others. In the third example, trusting `load` instead would leave the honest `reference` as the only suspect. If the suspects turn out to be sound, check again without trust.
- A guess can miss every faulty converter.
- A second fault may only show once the first is mended, since what happens on a spoiled route is put down to what spoiled it. So check again after each repair.

### The best route can be a bad one
- The best route may have lost most within its allowance, or have rejected most samples, since any route that's `kept` comes before all that aren't.
- A good route shows as `changed` if all of the ways back that count are faulty. A bad route shows as `kept` if another converter's fault undoes its own, and can then rank best.
- Where routes couldn't be measured, their order is only a hint.

### Some things can't be shown
- `replay` refuses a route with an external converter, and a report holds no values.
- A converter that may lose every feature is always untested, so its report is never clean.
- The summary rounds to four digits, so a distance can print the same as the margin that it's beyond.

### A check can take minutes
Each route costs one conversion, since routes that begin alike share their results, and all of one sample's results are in memory at once. Every two routes that meet are compared, in both orders, so time grows exponentially with the length. These times are for 30 trivial converters among 10 formats, with one feature.

| Samples | `max_length` | `search_length` | Pairs compared | Time |
|-:|-:|-:|-:|-:|
| 1,000 | 5 | | 7 million | 0.6 s |
| 10 | 8 | | 49 million | 9 s |
| 10 | 40 | 4 | 1 million | 0.1 s |

- The shape of the network matters too. With length 40, a `search_length` of 4 can take minutes on a hub of 30 formats, where 2 takes under a second.
- Raising `max_suspects` can take minutes, as 30 does on ten fully connected formats.
- Laps are compared in pairs, so keep them to hundreds. It takes half a second to check 500 laps of one loop, and 20 s to check 2,000.
- A pair that disagrees costs up to 30 times as much as one that agrees.

## What's proved
These rules are proved for `check` and `check_with`, whatever your converters, your comparisons and `run` answer. The proofs use Int for the values, which the package never looks inside. They're about the results that a check found, so they rest on the first two items of the next section.

- **Refusals.** `check` fails just when the network has no features, no samples, an external converter or a sample that differs from itself. Adding something changes nothing if it's refused.
- **Samples.** Nothing is converted unless every sample agrees with itself in every feature, by the tolerance alone.
- **Routes.** Each sample is sent along every route up to the search length, unless it's rejected on the way, and along none that's longer than `max_length`.
- **Promises.** Two results are only compared in a feature if their routes end in the same format and both promise it. A converter's `may_lose` is stored as you gave it.
- **Agreeing.** In an exact feature, two results agree just when your comparison accepts them in both orders. In a measured one, they agree just when both orders give a finite distance within their margin. Swapping the two changes neither that nor their distance.
- **Allowances.** An allowance is accepted just when the table of calls says so. It's then stored as you gave it, and changes nothing else. A margin is the tolerance plus that feature's allowances for the steps after the routes parted, added up in floating point, so no other allowance widens it.
- **Disagreements.** None is missed. If two routes end in the same format, both promise a feature, and their results don't agree in it, then the report lists a disagreement for that sample and feature, which involves the same converters or just some of them. That holds whatever other features the routes may lose.
- **Explanations.** Every explanation touches every disagreement, listed or not, whichever converter you pick from each suspect. For a guess, this is checked on every call. If any listed disagreement involves only trusted converters, there's no explanation. Otherwise there's an explanation just when there's a disagreement.
- **Suspects.** A suspect has both of two converters or neither, unless some pair of routes tells them apart. A pair that disagrees does so if it involves just one of them, and a result such as NaN counts as disagreeing with itself. A pair that agrees does so if just one of them is seen to work in it.
- **Trust.** `trust` succeeds just when the converter has been added. It marks that one alone, and no other call changes which are trusted. Every suspect has a converter that isn't trusted. A report has a `trusted_disagreement` just when it has disagreements and no explanation, and that one is listed and involves only trusted converters.
- **Loops.** If a round trip that was found degrades a feature, by the rule in NOTES.md, then the report lists a loop for that sample and feature, which has the same converters or just some of them. Each listed loop has at least two distances, and the last is above zero and no less than the first.
- **Clean reports.** If a report is clean, each converter was seen to work in each feature that it promises. A report that lists a disagreement or a loop is never clean, whatever is trusted.

No proof says that the suspects are the converters at fault, or that a clean report's converters are right, and the limits above show that neither is always so. Nor does any proof say that a check ends, or that it doesn't panic. Indexes and counts are checked at run time.

## What's only tested
- **Storing.** Your samples, comparisons, tolerances and converters' functions are stored as you gave them.
- **Converting.** Each result or rejection is what its route's converters really made of the sample.
- **Samples.** A refusal names the first sample and feature at fault.
- **Routes.** Each route costs one conversion, and the right laps are tried past the search length.
- **Agreeing.** The larger of the two orders' distances counts. The `margin` that a disagreement or a loop shows is the one that it was judged by.
- **Disagreements.** Each listed one is real and needed, and shows the right routes, distance and converters. Whether a route is spoiled is traced back through the results that it was made from, and that skips none of them.
- **Explanations.** They keep to `max_suspects` where they can, no small one is missed, none has a suspect to spare, and they're in the right order. A guess is small, is marked as one, and can't be improved by a swap.
- **Suspects.** Converters that can be told apart are kept apart, and a suspect's `agreements` is the right number.
- **Trust.** The `trusted_disagreement` is the first such one. Trust changes nothing else in a report but its explanations, and those that don't need a trusted converter stay as they were.
- **Loops.** The round trips and their laps are all found. A listed loop has the right distances, and meets the rest of the rule in NOTES.md.
- **Clean reports.** A report is clean when it should be, and `untested` and `untested_promises` list what they should.
- **The rest.** Nothing is proved about rankings, rejections, the counts of pairs, `replay` or the summary.

Besides examples, the tests compare the routes that are tried and all of a report's findings with a slow, plain version, on 3,200 random networks. Three quarters of those have a `search_length`, and a quarter have allowances. Each also has to give the same report with one-sided comparisons, and has its explanations checked again with random converters trusted.

Suspects, loops and rankings are also checked against known answers. Those come from networks with one planted fault, among converters that pass a bad value on or mangle it, from networks whose converters keep to their allowances, and from loops that are made to drift or to cycle.
