# Notes

## Open questions
None.

## Rules that must always hold
"Reach", "lead to" and "point into" speak of ordinary pointers alone, except in rules 7, 8 and 10.

1. Nothing that I can still reach is ever freed or changed by a collection.
2. A chosen set includes every partition that could point into it.
3. No other such set has a better estimated gain after cost.
4. A collection frees all the garbage in its set, and traces nothing outside it.
5. Types share a partition exactly when they can lead to each other, and ordinary pointers only go from earlier partitions to later ones. That's true of a new type as soon as it's declared.
6. A store writes one field or item, and records nothing. It's refused if the declared types don't allow it.
7. A reference to a freed object is refused, unless an undo has brought it back, and never leads to what took its place.
8. A reference leads to the object that it was made for, or is refused, in any heap and after any undo or redo.
9. No allocation takes a heap past its limit, and none that fits is refused for memory. "Fits" goes by the reserved bytes that it would leave. With no limit, only a length of 2^40 or more is refused for memory.
10. A weak pointer reads as the object last stored in it while the heap has that object, and otherwise as empty. It never leads to any other.
11. Weak pointers never keep an object alive, or make a collection trace more.
12. A chain is given exactly when the first type could lead to the second, after any undo or redo.
13. Once I've closed an object, everything that only that hold kept alive has been freed.
14. A refused close releases nothing and collects nothing.
15. A heap's type or field means what it was declared as, or is refused, after any undo or redo.
16. When a heap is pressed, the collection that's due frees all its garbage.
17. While a type or a field is in force, every call treats it the same, whether it was declared before or after an undo.

## Other rules
- If several sets have the best gain, the smallest is chosen.
- Partitions that can't lead to each other may come in either order, and a declaration may change that order.
- A batch of declarations is refused whole if any of them is bad.
- A field may point at a type later in its batch, but a parent has to come before its subtypes.
- A subtype can't declare a field's name or its items again.
- An undone field fails with `:no_such_field` ahead of any other failure, even on an object that was undone with it.
- A heap can declare at most 2^24 types, counting those that were undone. A batch that would pass that fails with `:too_many_types`.
- A heap can be collected 2^39 - 1 times, counting those that choose nothing and those that were undone. Each `restore` counts as one too. The next panics before it frees anything, since a new object could otherwise be taken for a freed one.
- After each 2^31 collections, the free slots of older pages aren't reused until those pages are empty.
- If an item's call is wrong in several ways, it fails with the first of these: the wrong kind of items, a negative index, a freed object or another heap's, an index past the end, and then the target. The kind of items is the one that the object was made with, whatever this heap has declared.
- `restore` also puts back how much is left to allocate before a collection is due.
- If `allocate` is wrong in several ways, it fails with the first of these: `:negative_length`, `:no_such_items` and `:out_of_memory`.
- With or without a limit, `:out_of_memory` reads "the object would take the heap past its limit_bytes, or its length is 2^40 or more".
- A new heap reserves 4,096 bytes whatever its limit, and puts no object in them. So a limit under 8,192 refuses everything.
- Garbage can still be read, stored or held until its partition is collected, and a weak pointer reads as it until then.
- A weak pointer is refused for the same reasons as an ordinary one, and in the same order.
- Collecting a weak pointer's target neither reads nor changes its owner, so a pause doesn't grow with the weak pointers outside its set.
- Among the shortest chains, the first step that differs decides. The earlier field wins, with inherited fields first and items last, and then the next type that was declared earlier.
- `collect_types`, `collect_all` and `close` don't start the interval again, though they can end a heap's being pressed. A collection that's due because it's pressed does start it again.
