# Reviews

## 2027-01-08, at 4a1860a
**No bug was found.**

### What was tried
The callers were in a separate project, which added the package as README.md says.
- About 4,400 random programs, of 9 million calls in all, agreed with a new model in Python. They mixed subtypes, late and refused declarations, weak pointers, numbers at the edge of each width, stale references, closes, undo and limits. The model checked reads, refusals, reports, partitions and chains, and compared each choice with every closed set. Of the limit, it only checked that no heap passed it.
- Ten shapes of graph with 10,000 types, such as lines, grids and fans, each had six patterns of gains, some with many ties. The slowest `collect` took 54 ms.
- Large inputs gave the right answers: a ring of 30 million objects, an array of 2^30 + 5 pointers, and up to 4 million objects that were each held twice. Making 30 million objects in the gaps among those took under 2 s, with or without a limit.
- The largest and smallest lengths were refused under the largest limit. Copying a heap through a `Frozen`, a `Box`, a List or a `SavedHeap` doesn't compile.
- README.md's examples print what it says. But where the one for undo "goes on from the example above", that has to be the first example, since the nearest has no `height`.

### Gaps for the owner to decide
README.md or NOTES.md allows each of these, but each could hurt a user. The worst is first.
1. **A field that's kept across an undo can overwrite another, without a warning.** Save, declare Door with a number `width`, look that up, and restore. Declare Invoice with a number `cents`, and make one of 500,000. `set_number(invoice, width, 900)` is accepted, and `cents` then reads 900. Allocating with Door's old type makes an Invoice, or panics if nothing has been declared since. Should types and fields be checked, as references are?
2. **One pointer to a shared type makes `close` trace the drawing.** Take the ticket's case 8, but give Stroke a pointer to a Part, and leave it empty in every stroke. Closing the ninth house traces 4,400,002 objects in 72 ms, where it had traced 400,001 in 9 ms. That's as slow as collecting everything. This is the open question in NOTES.md.
3. **A close may give back no room that another type can use.** Under a limit of 100 MiB, build ten houses of 400,000 walls, adding a wall to each in turn. Release eight and close the ninth, which frees 86 MiB and leaves under 10 in use. An array of 5 million numbers, or 38 MiB, is still refused with `:out_of_memory`. At worst, fill 1 MiB with walls, hold every 256th and collect everything: 4,080 bytes are in use, and one Part is refused. Is that what rule 9 means by "fits"?
4. **Closing a small object can take as long as a whole collection.** In case 8's heap, closing one quote that could point at a wall traces 4,000,010 objects in 64 ms, to free 1. The ticket asks for that. But README.md's advice for the limit, to call `close` in place of the last `release`, would cost a minute for each thousand quotes.
5. **At the limit, `collect` can also miss garbage that was never held.** Under a limit of 1 MiB, hold 20,000 walls and collect. Then make walls, holding none, until one is refused. `collect` frees none of those 45,280, and `collect_all` frees them all. README.md only warns of what was just released.
6. **With no limit, which is the default, a damaged length ends the program.** A length of `Int.max_value()` panics with an overflow.
7. **The limit isn't a bound on real memory.** Under a limit of 64 MiB, fill the heap with parts whose `cents` are 2^40. `stored_bytes()` is 72 MiB.

### What's called proved
With each of these slips in a scratch copy, all 437 claims were still proved.
- `fits` refuses every object whenever there's a limit. README.md called it proved that `:out_of_memory` comes only above the limit, but that claim uses the same `has_room` as the code does.
- `ObjectHeap.new` drops the limit that it's given.
- `prospect` charges ten times as much for a trace. The claim of the best set uses the same gains as the code does.
