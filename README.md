# multislider

The logic of a slider with many thumbs, as a Stet package. SPEC.md says what it's for.
