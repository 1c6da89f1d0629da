# Reviews

## 2027-01-08, at 4a1860a
**No bug was found.**

### What was tried
The callers were in a separate project, which added the package as README.md says.
- About 4,400 random programs, of 9 million calls in all, agreed with a new model in Python. They mixed subtypes, late and refused declarations, weak pointers, numbers at the edge of each width, stale references, closes, undo and limits. The model checked reads, refusals, reports, partitions and chains, and compared each choice with every closed set. Of the limit, it only checked that no heap passed it.
- Ten shapes of graph with 10,000 types, such as lines, grids and fans, each had six patterns of gains, some with many ties. The slowest `collect` took 54 ms.
- Large inputs gave the right answers: a ring of 30 million objects, an array of 2^30 + 5 pointers, and up to 4 million objects that were each held twice. Making 30 million objects in the gaps among those took under 2 s, with or without a limit.
- The largest and smallest lengths were refused under the largest limit. Copying a heap through a `Frozen`, a `Box`, a List or a `SavedHeap` doesn't compile.
- README.md's examples print what it says. But where the one for undo "goes on from the example above", that has to be the first example, since the nearest has no `height`.

### Gaps for the owner to decide
README.md or NOTES.md allows each of these, but each could hurt a user. The worst is first.
1. **A field that's kept across an undo can overwrite another, without a warning.** Save, declare Door with a number `width`, look that up, and restore. Declare Invoice with a number `cents`, and make one of 500,000. `set_number(invoice, width, 900)` is accepted, and `cents` then reads 900. Allocating with Door's old type makes an Invoice, or panics if nothing has been declared since. Should types and fields be checked, as references are?
2. **One pointer to a shared type makes `close` trace the drawing.** Take the ticket's case 8, but give Stroke a pointer to a Part, and leave it empty in every stroke. Closing the ninth house traces 4,400,002 objects in 72 ms, where it had traced 400,001 in 9 ms. That's as slow as collecting everything. This is the open question in NOTES.md.
3. **A close may give back no room that another type can use.** Under a limit of 100 MiB, build ten houses of 400,000 walls, adding a wall to each in turn. Release eight and close the ninth, which frees 86 MiB and leaves under 10 in use. An array of 5 million numbers, or 38 MiB, is still refused with `:out_of_memory`. At worst, fill 1 MiB with walls, hold every 256th and collect everything: 4,080 bytes are in use, and one Part is refused. Is that what rule 9 means by "fits"?
4. **Closing a small object can take as long as a whole collection.** In case 8's heap, closing one quote that could point at a wall traces 4,000,010 objects in 64 ms, to free 1. The ticket asks for that. But README.md's advice for the limit, to call `close` in place of the last `release`, would cost a minute for each thousand quotes.
5. **At the limit, `collect` can also miss garbage that was never held.** Under a limit of 1 MiB, hold 20,000 walls and collect. Then make walls, holding none, until one is refused. `collect` frees none of those 45,280, and `collect_all` frees them all. README.md only warns of what was just released.
6. **With no limit, which is the default, a damaged length ends the program.** A length of `Int.max_value()` panics with an overflow.
7. **The limit isn't a bound on real memory.** Under a limit of 64 MiB, fill the heap with parts whose `cents` are 2^40. `stored_bytes()` is 72 MiB.

### What's called proved
With each of these slips in a scratch copy, all 437 claims were still proved.
- `fits` refuses every object whenever there's a limit. README.md called it proved that `:out_of_memory` comes only above the limit, but that claim uses the same `has_room` as the code does.
- `ObjectHeap.new` drops the limit that it's given.
- `prospect` charges ten times as much for a trace. The claim of the best set uses the same gains as the code does.

## 2027-01-08, a second review, at 82b2479
### The bug: when a program moves from type to type, `collect_if_due` stops freeing its garbage
**Input.** With the default options, a catalog's million parts are replaced 300 times, each time by another subtype. Nothing is released.

```stet
import local/partitions { Declaration, ObjectHeap }

fn main() {
  var heap = ObjectHeap.new()
  heap.declare([
    Declaration { name: "Part", fields: [("cents", :number)] },
    Declaration { name: "Catalog", items: :pointer("Part") },
  ])

  heap.declare(List.filled_by(300, round => Declaration { name: "Part{round}", parent: "Part" }))
  catalog = heap.allocate(heap.type_named("Catalog"), 1_000_000)
  heap.hold(catalog)
  for round in 0..300 {
    kind = heap.type_named("Part{round}")
    for index in 0..1_000_000 {
      heap.set_pointer_at(catalog, index, heap.allocate(kind))
      heap.collect_if_due()
    }
  }

  Console.print("{heap.used_bytes() >> 20} MiB, {heap.object_count(heap.type_named("Part0"))}")
}
```

**The right answer.** No more than 23.3 MiB is ever live. README.md says that a partition that never changes "looks worth tracing again after about 16 times the live heap has been allocated". So each round's parts should go about 375 MiB later, the heap should stay at a few hundred MiB, and no Part0 should be left.

**What it did.** It prints `4585 MiB, 1000000`. That's nearly 200 times the live heap.
- The 1,145 collections that came due freed nothing, and nor did a last `collect`. `collect_all` then freed 4,562 MiB.
- If the program goes on by discarding quotes, Part0's objects only go after another 45 GiB of those, which is about 2,000 times the live heap.
- Under README.md's limit of 1 GiB, the 67th round fails with `:out_of_memory`, and `collect` still frees nothing.
- The same 300 rounds peak at 63 MiB if they all use one subtype, at 344 MiB if they take turns among 10, and at 932 MiB among 30.

### What else was tried
The callers were in a separate project. None of this showed a bug.
- **The limit, both ways.** In 1,000 random programs, a heap with a limit accepted 1.5 million objects and refused 580,000, exactly when a twin without one stayed within that limit or passed it. Types had up to 3,000 fields. Once everything was freed, every page could be used again.
- **Undo leaves no trace.** The twin also took 170,000 detours, each of which declared a subtype, released everything, collected, allocated and restored. Its plans, reports and sizes stayed equal to the other's.
- **Long sessions.** Seven patterns of lifetime each made 40 million objects, at a `trace_cost` of 0, 100 and 65,535. At the default, the heap stayed under 4 times the live size, except in the two that move from type to type, as above.
- **2^31 real collections.** Old references, weak pointers and saved states gave the right answers on both sides of that count.
- **Odd schemas.** Names that were empty, differed only by case or accent, held a NUL or took a megabyte were kept apart. With 300,000 types in a line, a ring or a fan, or 2,000 types with 2 million pointer fields, no call took over 0.6 s.
- **A user's project.** README.md's first example passes `stet release`. Heaps are told apart in a user's plain, generated and simulated tests, and when 200 tasks each make one.

### More gaps for the owner to decide
README.md or NOTES.md allows each of these. They're numbered on from the first review's.

8. **`collect_if_due` takes no notice of the limit.** Under a limit of 1 GiB, keep 2.4 million arrays of 14 numbers in a held list, which is 312 MiB in all. Then make and discard more of that type, calling `collect_if_due` after each. One is refused, with 711 MiB of garbage waiting. As in gap 5, `collect` frees none of it. Should a collection take in more as the limit nears?
9. **A saved state copies the free pages too, so a close doesn't make undo cheaper.** Hold one wall. Make, hold and close an array of 100 million numbers, which leaves 16 bytes in use. Each `save` then takes 240 ms, where it took 0.002 without the array, and with twenty of them the program takes 8.5 GiB.
10. **At the 2^31st collection, a nearly empty heap can start to refuse objects.** Fill a limit of 1 MiB with walls of four words, hold every 128th, and collect everything. Just before that count, 32,385 more walls fit. After it none does, with 8,160 bytes in use. NOTES.md says that those slots aren't reused, but rule 9 says that nothing that fits is refused. Few programs will get there, though a loop of empty collections did in two minutes.
