# Notes

## Rules that must always hold
1. Every thumb rests on an allowed stop, even in the middle of a drag.
2. Neighboring thumbs are never closer than the least gap, or farther apart than the greatest.
3. A thumb that I'm not holding moves only if thumbs push, and thumbs change order only if they pass.
4. When thumbs are stacked, the first direction of my drag decides which one moves, so I can pull them apart.
5. Thumbs that I pushed return to their old values if I drag back before I let go.
6. I get a preview of every change, and a commit only when a change is finished. A canceled drag changes nothing.
