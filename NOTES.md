# Notes

## Rules that must always hold
1. Every thumb rests on an allowed stop, even in the middle of a drag.
2. Neighboring thumbs are never closer than the least gap, or farther apart than the greatest.
3. A thumb that I'm not holding or typing for moves only if thumbs push or I spread them, and thumbs change order only if they pass.
4. When thumbs are stacked, the first direction of my drag decides which one moves, so I can pull them apart. That goes too for a press that would bring a stacked thumb but moves nothing.
5. Thumbs that I pushed return to their old values if I drag back before I let go.
6. I get a preview of every change, and a commit only when a change is finished. A canceled drag changes nothing.
7. A click on a thumb, even on its very edge, changes no value, even if the track moves or is resized before I let go.
8. A pointer exactly on a boundary gets the answer that the rules in README.md give, wherever it is on the track and whichever way the track runs.
9. A thumb that I drag, type or move by a key goes there whenever that place is free. Another thumb is pushed only when it has to be, and no farther.
10. No event crashes or hangs.
11. Passing back the values that are showing, at any moment, changes nothing that happens afterwards.
12. After I click a stack in which some thumb can move, some arrow key moves a thumb.
13. If I insert and delete colors as the notices say, each color stays with its thumb, through any edits, drags and cancels.
14. Adding or removing a thumb never moves another.
15. Spreading never moves the lowest or the highest thumb, and spreading again straight away changes nothing.
16. A span's ends are its lowest and highest thumbs, and it follows the pointer by the lowest, whether I pressed or grabbed it and whatever edits came before.
17. A position that's a whole pixel comes back whole.

## Other rules
### Order and gaps
- On one stop, a higher index counts as higher. So passing thumbs that a spread puts on one stop may swap their order.
- Passing thumbs keep their gaps too, so a thumb jumps over its neighbor's least gap, and can't leave too wide a gap behind it.
- On uneven stops, a span keeps its count of stops, and not its width in value.

### Presses and drags
- A thumb that's pressed off its center doesn't jump.
- Of several nearest thumbs on one stop, a press brings the one on its own side.
- A span that's pressed takes along only the thumbs on the very stops of its ends, and not those that just look stacked on them.
- During a drag, keys and further presses of any kind are ignored.
- Whether the pointer has left the place where it went down goes by its coordinate along the track as that now runs, compared exactly. Until then it picks nothing from a stack either. Once it has left, it drags on the track as that now is, even if it comes back.
- The first move after the track shifts, or its spacing changes, may jump. When the spacing changes, the held thumb keeps its value, and follows the pointer at a distance until the release. Its moves are measured from where its committed value now is, or the stop where it was added.
- While the track has no length, every thumb and tick is at its start. The pointer then begins no drag, adds and moves nothing, and doesn't count as leaving the place where it went down.

### Stacks
- The thumbs of a stack may have different values. The foremost one that can move leaves it, and is held for the rest of the drag.
- A direction in which no stacked thumb can move, as at the track's end, picks nothing, and the choice stays open.
- The stack that a near miss takes is the thumbs within the radius of the nearest one's center, and its drag is measured from where the pointer went down.
- A press on a stack gives the focus to the highest of its thumbs that can move, in either direction, unless one that can move already has it alone. If none can move, it goes to the highest, unless one of them has it alone. Nothing else gives the focus by which thumbs can move.

### Keys and the focus
- An arrow along the track moves the way that it points. Across the track, up and right increase. Home goes toward the lowest stop and End toward the highest. With `page_steps` of 0, Page Up and Page Down do nothing.
- Keys move only what has the focus, even in a stack, so that someone who holds an arrow down never starts moving the neighbor.
- The first thumb has the focus at the start, and whenever `set_values` changes the number of thumbs that are showing.
- Each move and release gives the focus back to what the drag holds, even if the pointer hasn't left its place, but not while the track has no length. A cancel doesn't restore the earlier focus.
- After new values, a focused span has every thumb between its ends, even one that was there already, and loses those that are outside.
- If a span got the focus during a drag, a cancel that moves thumbs and removes none refits it as new values do. But the span that the drag holds stays as it is, even if it was given the focus again.

### Edits
- A number or a pointer beyond the track's end stays there when a thumb is added, so a thumb on the last stop lies between it and all the other stops. A thumb that's exactly at the number doesn't, so the new one may go on either side.
- When an adding press is canceled, the next lower thumb is counted from where the new one is showing, and not from where it was added.
- A spread is the same whether thumbs block, push or pass. Of the track only `spacing` counts, so it needs no length.
- If several reasons refuse an edit, a drag is named first, and then a thumb that doesn't exist. If a spread would break several gaps, the refusal names the lowest, by the values that its thumbs would have had.
