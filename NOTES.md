# Notes

## Open questions about the spec
- **Should a loop be reported when it keeps degrading a feature that it declared it may lose,** as saving a JPEG over and over does? It isn't, since the spec compares a feature only across routes that all promise to keep it. To watch such a loop, promise the feature and give it a tolerance.
- **Can a comparison function compare values in two different formats?** We assume not, so it only ever gets two values in one format. How well a route preserved a feature is therefore judged by converting its result back to the sample's format.
- **Is it a disagreement when a converter rejects a value?** We say no, as there's nothing to compare. It's reported separately, and doesn't make the converter a suspect.

## Rules that must always hold
1. A feature is compared only across routes that all promise to keep it.
2. Declaring that a converter may lose one feature never excuses a change in another.
3. Every suggested set of suspects touches every disagreement that was observed.
4. Converters that the tested routes can't tell apart are reported together.
5. Every route that I asked for is tried, none is longer than my limit, and routes that begin alike share that work.
6. A loop is called degrading only if going round again does more harm than going round once.
