# Reviews

## 2027-01-07, at 537610f
I read the code and its claims, and called the package from a separate program:
- About 1.9 million random events, edits and changes of focus, on up to 2^53 even steps, with all kinds of gaps and meetings. None panicked or took over half a millisecond, no spread was refused outside a drag, and the added and removed indexes always accounted for the number of thumbs.
- The largest and smallest Ints and floats, every key and a press beside a stack in each orientation, stacks of a thousand thumbs, and a million listed stops. The times fit README.md.
- A focused span through spreads, removals, new values and cancels, which is where the bugs are.

### Bugs
Both are small, and need passing thumbs. Neither breaks a stop or a gap. The track runs left to right from 0 for 1000 pixels, and all else has its default.

**1. After spreads, a grabbed span can follow the pointer by its highest thumb, and commit the wrong values.**
- Input: stops 0, 10, 25, 50, 100, 250, 500 and 1000, with passing thumbs [1000, 50, 25, 10, 0]. Call `focus_span(1, 2)`, `spread_thumbs()`, `remove_thumb(3)` and `spread_thumbs()`. The values are now [1000, 250, 500, 0], and thumbs 1 and 2 have the focus. Grab at 400, and release at 150.
- Right answer: a commit of [1000, 0, 10, 0]. NOTES.md says "A span follows by its lowest thumb", and 250 pixels down from 250 is 0. The same drag gives that if it begins with a press on the span (with `drags_spans`), or if `focus_span(1, 2)` is called again first.
- What it did: a commit of [1000, 100, 250, 0]. With the release at 300, nothing moved, where [1000, 100, 250, 0] is right.

**2. A span that gets the focus during a drag doesn't always take in the thumbs that a cancel puts inside it.**
- Input: stops 0 to 100, with passing thumbs [10, 30, 50]. Call `focus_span(0, 1)` and press Page Up three times, for [40, 60, 50]. Grab at 500 and move to 200, for [10, 30, 50]. Call `focus_span(0, 1)`, and cancel.
- Right answer: [40, 60, 50], with the focus on all three. NOTES.md says "If it got the focus during a drag, it also takes in those that a cancel puts there."
- What it did: only thumbs 0 and 1 have the focus. That does little harm, so the owner may prefer to change the note.

### For the owner to decide
I saw each of these. README.md or NOTES.md allows them, but they could hurt a user.
1. **Should a spread keep the order of passing thumbs that it puts on one stop?** In bug 1, the first spread gives [1000, 500, 500, 250, 0]. Thumb 2 was below thumb 1, and now counts as above it, so "Distribute" has swapped two of a gradient's colors. It can also cost a span a thumb. With `focus_span(3, 1)` before that spread, and `set_values([1000, 500, 500, 250, 10])` after it, thumb 2 loses the focus, though only thumb 4 was changed. Left then leaves it behind.
2. **Should a preview that's passed back late end the drag?** With thumbs [20, 80], press at 200, move to 300 and 400, pass back the earlier preview [30, 80], and release at 500. The committed values are [30, 80], and no commit ever comes, so a page that saves on commits shows what it hasn't saved. The ticket chose this for all values but those that are showing, but a page whose state lags by one event would meet it in most drags.
3. **Should a negative length panic?** A track that's worked out as a box's width less its padding is negative when the box collapses, and assigning it ends the program. A length of 0 is safe.
4. **Should a spread that would break a gap be refused?** It's refused as the open question in NOTES.md describes, so on uneven stops the button may do nothing.

## 2027-01-07, a second look, at 6fec224
I found no new bug. The code hasn't changed, so the two above are still open. I looked where the first review didn't, from programs that add the package with `stet add`:
- 1.4 million random events and edits, compared with a separate model in exact fractions, on up to nine stops and five thumbs. They had uneven stops, values out to 2^53, pixels that aren't whole or half, as on a zoomed page, and pointers on a boundary or one float beside it. Every value, notice and focus agreed, and so did the words of 140,000 refusals. This didn't come upon the two bugs above, so it can miss one as rare.
- 237,000 of those calls built as JavaScript, which gave the same output as the native build. A web page that keeps a slider in a var, with colors, previews passed back and undo, passed its test in the simulated browser, and its release. I didn't try a real browser, and the Wasm build of my caller wouldn't run here.
- Both examples in README.md, which print what they say, and slow/importer.sh, which passes.
- Times for 10 to 1000 thumbs on full tracks, with tight gaps, and on lists where the gaps rarely fit.

### For the owner to decide
I saw each of these, and README.md or NOTES.md can be read to allow it. Stops are 0 to 100 and the track runs left to right from 0 for 1000 pixels, and all else has its default, unless I say otherwise.
1. **Should a press that just misses a stack still be able to part it?** With thumbs [100, 100], press at 1009, as in the slider's padding, and release at 500. Nothing moves. The focus has also gone from thumb 0 to thumb 1, so no key works afterwards. A press at 1008 parts them. It's the same at the low end, and on coarse stops anywhere: with stops 0 to 5 and thumbs [2, 2], a drag from 409 to 0 does nothing.
2. **Should a span take along a thumb that only looks stacked on its end?** With stops 0 to 10000, `drags_spans` and thumbs [2000, 5000, 5001], drag from 350 to 550. It commits [2001, 5001, 5001], blocked by a thumb that's a tenth of a pixel from its end. From [2000, 5000, 5000] it commits [4000, 7000, 7000]. NOTES.md counts thumbs with different values as a stack under a press, and doesn't say whether they are one on a span's end.
3. **Should a position that's a whole pixel come back whole?** On a track of 100 pixels, `positions()` gives 28.999999999999996 for 29, so a caller that truncates draws it a column early. It gives 7.000000000000001 for 7. With a radius of 0 and thumbs [7, 7], a press at that very position misses the stack, so a drag down does nothing, and an adding press adds a third thumb there.
4. **Should new values add a thumb to a span when they moved nothing near it?** With passing thumbs [10, 30, 50, 90], call `focus_span(0, 1)` and press Page Up three times, for [40, 60, 50, 90]. After `set_values([40, 60, 50, 95])`, thumb 2 has the focus too, and Right moves all three.
5. **Should README.md say that its two slow cases multiply?** Take listed stops 10 apart, but 25 apart after the first 100 and after every 99 from there on, gaps from 10 to 12, and 100 thumbs on the first 100 stops. A press on that stack, and each move up, takes 0.1 s with 10,000 stops and 15 s with a million. README.md says "milliseconds with a hundred thumbs". I know of no real slider like this.
6. **Should a release on a track with no length give the focus back?** With thumbs [20, 80], press at 200, move to 300, call `focus_thumb(1)`, set the length to 0 and release. It commits [30, 80], and thumb 1 keeps the focus. A claim requires that, so it's NOTES.md's "Each move and release gives the focus back" that lacks the exception.
