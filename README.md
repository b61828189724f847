# adwin
An average that chooses its own window length, as SPEC.md describes.
