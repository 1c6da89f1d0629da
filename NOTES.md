# Notes

## Open questions
None.

## Rules that must always hold
"Reach", "lead to" and "point into" speak of ordinary pointers alone, except in rules 6 and 8.

1. Nothing that I can still reach is ever freed or changed by a collection.
2. A chosen set includes every partition that could point into it, and no other such set has a better estimated gain after cost.
3. A collection frees all the garbage in its set, and traces nothing outside it.
4. Types share a partition exactly when they can lead to each other, and ordinary pointers only go from earlier partitions to later ones. That's true of a new type as soon as it's declared.
5. A store writes one field or item, and records nothing. It's refused if the declared types don't allow it.
6. A reference leads to the object that it was made for, or is refused, in any heap and after any undo or redo. Once that object is freed, it's refused unless an undo brings the object back.
7. No allocation takes a heap past its limit, and none that fits is refused for memory. "Fits" goes by the reserved bytes that it would leave. Under a limit, a length is refused by that limit alone. With no limit, only a length of 2^40 or more is refused for memory.
8. A weak pointer reads as the object last stored in it while the heap has that object, and otherwise as empty. It never leads to any other, keeps an object alive or makes a collection trace more.
9. A chain is given exactly when the first type could lead to the second, after any undo or redo.
10. Once I've closed an object, everything that only that hold kept alive has been freed. A refused close releases nothing and collects nothing.
11. While a heap's type or field is in force, it means what it was declared as, and every call treats it the same whether it was declared before or after an undo. While it's undone, it's refused.
12. When a heap is pressed, the collection that's due frees all its garbage.

## Other rules
- Partitions that can't lead to each other may come in either order, and a declaration may change that order.
- A field may point at a type later in its batch, but a parent has to come before its subtypes.
- A subtype can't declare a field's name or its items again.
- A heap can be collected 2^39 - 1 times, counting those that choose nothing and those that were undone. Each `restore` counts as one too. The next panics before it frees anything, since a new object could otherwise be taken for a freed one.
- If an item's call is wrong in several ways, it fails with the first of these: the wrong kind of items, a negative index, a freed object or another heap's, an index past the end, and then the target. The kind of items is the one that the object was made with, whatever this heap has declared.
- If `allocate` is wrong in several ways, it fails with the first of these: `:negative_length`, `:no_such_items` and `:out_of_memory`.
- With or without a limit, `:out_of_memory` reads "the object would take the heap past its limit_bytes, or its length is 2^40 or more".
- A new heap reserves 4,096 bytes whatever its limit, and puts no object in them. So a limit under 8,192 refuses everything.
- Garbage can still be read, stored or held until its partition is collected.
- Only `collect` and `collect_if_due` start the interval again, even when the collection is due because the heap is pressed. Any whole collection can end its being pressed. `restore` puts back how much is left to allocate before a collection is due.
