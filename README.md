# partitions
This Stet package is a garbage-collected heap that collects one part at a time, with no write barrier. It's for programs that keep a lot of data while they constantly discard other data that points at it.

You declare your types and their fields. Types that can lead to each other form a *partition*. The collector picks the most rewarding set of partitions that nothing outside can point into, and traces only that set. So if quotes point at walls, and walls never point back, discarded quotes are freed without reading a single wall.

## Getting started
In your project, run `stet add DIR local/partitions`, where DIR is this folder. Then add the line `may use Random.bytes` to its entry in your package.stet. Each example on this page is a whole program, which you can save as main.stet and run with `stet run main.stet`.

```stet
import local/partitions { Declaration, ObjectHeap }

fn main() {
  var heap = ObjectHeap.new()
  heap.declare([
    Declaration { name: "Wall", fields: [("height", :number)] },
    Declaration { name: "Quote", fields: [("wall", :pointer("Wall"))] },
  ])

  // Look each type and field up once, and keep the answer.
  (wall_type, quote_type) = (heap.type_named("Wall"), heap.type_named("Quote"))
  height = heap.number_field(wall_type, "height")
  quoted_wall = heap.pointer_field(quote_type, "wall")

  wall = heap.allocate(wall_type)
  heap.set_number(wall, height, 2400)
  heap.hold(wall)  // A variable doesn't keep an object alive, but this does.

  for _ in 0..1_000_000 {
    quote = heap.allocate(quote_type)
    heap.set_pointer(quote, quoted_wall, wall)
    heap.collect_if_due()  // Call this wherever all that you still need is held, or pointed at.
  }

  heap.collect()
  Console.print("{heap.object_count(quote_type)} quotes, and a wall of {heap.number(wall, height)}")
}
```
```text
0 quotes, and a wall of 2400
```
For a longer example that shows the collector's estimates, run `stet run demo/main.stet` in this folder.

| Call | What it does |
|-|-|
| `declare(declarations)` | Adds a batch of types, or none if any is bad. A type may have a `parent`, and an array of `items`. |
| `type_named`, `number_field`, `pointer_field`, `weak_pointer_field` | Look up a type or a field. |
| `allocate(type, length)` | Makes a zeroed object, and never collects. `length` is for a type with items. |
| `number`, `pointer`, `weak_pointer`, and each with `set_` | Read and write a field. The same names with `_at` are for an item, and `length` counts the items. |
| `hold`, `release` | Keep an object alive, and let it go. Holds are counted. |
| `has(object)` | Says whether an object is still in the heap. |
| `collect()` | Collects the best set, which is empty if none would gain anything. |
| `collect_if_due()` | Does that once `Options.interval_bytes` (4 MiB) has been allocated since the last time, or while the heap is pressed for room. |
| `collect_types(types)`, `collect_all()` | Collect these types and all that could lead to them, or everything. |
| `close(object)` | Releases one hold, and at once frees all that only it kept alive. |
| `save()`, `restore(saved)` | Save the heap's state, and go back to one. |
| `partitions()`, `plan()` | List the partitions, or their estimates and what `collect` would choose. |
| `chain(from, to)` | Gives a shortest chain of pointers by which one type could lead to another. |
| `object_count(type)`, `used_bytes()`, `reserved_bytes()` | Say how full the heap is, counting 8 bytes for each word. |
| `stored_bytes()` | Says how much memory the pages really take, which is usually half of `reserved_bytes()`. |

Partitions are ordered so that pointers only go from earlier ones to later ones. A pointer can also lead to the subtypes of its declared type, so a new subtype can merge partitions, though no object moves. A heap can declare 2^24 types, counting those that were undone, and then fails with `:too_many_types`.

**Use a type or a field only with the heap that it came from.** That isn't checked, and in another heap it may stand for something else.

References to objects are checked. A call refuses a freed object with `:freed` if nothing else is wrong, and another heap's with `:wrong_heap`. Heaps are told apart by a random number of 63 bits, which no other answer depends on. Two given heaps draw the same one, and accept each other's references, with a chance of about 1 in 9 × 10^18. For any two of a million heaps, it's about 1 in 18 million.

## Weak pointers and chains
A weak pointer keeps nothing alive and merges no partitions. Everywhere else on this page, a pointer is an ordinary one unless it's called weak. Here a wall remembers its last quote, and quotes can still be collected alone.

```stet
import local/partitions { Declaration, ObjectHeap }

fn main() {
  var heap = ObjectHeap.new()
  heap.declare([
    Declaration { name: "Wall", fields: [("last", :weak_pointer("Quote"))] },
    Declaration { name: "Quote", fields: [("wall", :pointer("Wall"))] },
  ])

  (wall_type, quote_type) = (heap.type_named("Wall"), heap.type_named("Quote"))
  for step in heap.chain(quote_type, wall_type) + heap.chain(wall_type, quote_type) {
    via = if step.via is :field(name) { name } else { "its items" }
    Console.print("{heap.name_of(step.from)} by {via} to {heap.name_of(step.to)}")
  }

  last = heap.weak_pointer_field(wall_type, "last")
  (wall, quote) = (heap.allocate(wall_type), heap.allocate(quote_type))
  heap.hold(wall)
  heap.set_weak_pointer(wall, last, quote)
  Console.print("remembered: {heap.weak_pointer(wall, last) == quote}")

  heap.collect_types([quote_type])  // This reads no wall.
  Console.print("forgotten: {heap.weak_pointer(wall, last) is none}")
}
```
```text
Quote by wall to Wall
remembered: true
forgotten: true
```
A weak pointer reads as its target until that's freed, even as garbage, which you can then hold or point at to keep it. Freeing the target neither reads nor changes the pointer's owner, so weak pointers add nothing to a pause. Items can be weak too. Inheritance, subtypes, refusals and their order are as for ordinary pointers, and asking for one kind as another is refused.

If `last` were an ordinary pointer, there would be a chain each way, and walls and quotes would always be collected together. When two types share a partition by mistake, ask for the chain that you didn't intend, and make one of its fields weak. If there's still a chain, another field joins them too.

A chain goes from exactly one type to exactly another in at least one step, so a type and itself give its shortest loop. A step may use an inherited field, or lead to a subtype. Among the shortest chains, the first step that differs decides. The earlier field wins, with inherited fields first and items last, and then the next type that was declared earlier.

## Closing an object
After a `release`, the estimates may go on counting an object as alive, so `collect` can leave it for a long time. To get its room back at once, call `close` instead.

A close releases one hold. It then collects the object's exact type, every type that this could lead to, and every type that could lead to one of those, and traces nothing else. Subtypes and inherited fields count, and weak pointers don't. All the garbage of those types goes, even if the object is still held, so you can release eight houses and close the ninth.

**A close can take as long as a whole collection,** however small the object. Closing one quote that could point at a wall traces every wall that's alive. Closing a house of walls traces the quotes too, unless their pointers are weak.

It returns a `Collection`, which the estimates learn from, but it doesn't start the interval again. It's refused as `release` is, with `:freed`, `:wrong_heap` or `:not_held`, and then changes nothing.

## Undo
A heap can't be copied. Save its state instead, and go back to any saved state, in any order and as often as you like.

```stet
import local/partitions { Declaration, ObjectHeap }

fn main() {
  var heap = ObjectHeap.new()
  heap.declare([Declaration { name: "Wall" }])
  before = heap.save()
  wall = heap.allocate(heap.type_named("Wall"))
  after = heap.save()

  heap.restore(before)
  Console.print("after an undo: {heap.has(wall)}")
  heap.restore(after)
  Console.print("after a redo: {heap.has(wall)}")
}
```
```text
after an undo: false
after a redo: true
```
The types, objects, holds, weak pointers, sizes and estimates come back as they were saved. Every reference to one of those objects works, even if it was freed in between, and the heap's other references fail with `:freed`. Restoring another heap's state fails with `:wrong_heap`.

While its declaration is undone, a field fails with `:no_such_field` and a type with `:no_such_type`. That comes before any other failure, and changes nothing. An inherited field goes by the type that declared it. Looking up a field fails with a `SchemaError`, and the other calls with a `Misuse`, so where a block can fail with both, write `catch Misuse.no_such_type`.

Declaring the same name again makes a new type with new fields, so look those up again. The old ones work again after a redo. What's declared after an undo works as if only the declarations now in force had been made, and a chain never gives an undone type.

`save` copies the types, the pages in use and about 10 to 40 bytes for each free page, and keeps that memory until you drop the saved state. `restore` builds the whole heap again, with its free pages.

## A limit on memory
With `ObjectHeap.new(Options { limit_bytes: 1 << 30 })`, `allocate` fails with `:out_of_memory` exactly when the object would leave `reserved_bytes()` above the limit, however large its length. That changes nothing and starts no collection. Call `collect_all` before you try again, since `collect` may miss garbage unless the heap is pressed.

A collection is *whole* if it takes in every type that has objects, whichever call starts it. A heap is *pressed* while `used_bytes()` is more than halfway from what the last whole collection left, or 0 before any, to its limit. A collection is then due whatever the interval, and frees all the garbage, because the estimates count every object as garbage. An undo puts the starting point back too.

An allocation can still be refused while garbage is waiting:
- You may not have called `collect_if_due` since the heap became pressed.
- The object may be large. A heap that isn't pressed may have only half the room that the last whole collection left, and an object needs its pages in one run.
- The room may be in gaps, since pressure goes by used bytes and the limit by reserved ones. **A partly used page serves only its own type and size,** so a few scattered survivors can hold every page. After each 2^31 collections, the gaps in older pages go unused until those pages are empty.
- Objects may have died since a whole collection left the heap nearly full. Releasing one doesn't press the heap, so `close` it.

**Real memory can pass the limit.** The limit counts 8 bytes a word, but a page that has held a large value takes 9. It also leaves out saved states, the types, the bitmaps and a trace's working memory.

By default there's no limit, and only a length of 2^40 or more fails with `:out_of_memory`. With a shorter one, or a limit that's more than the machine has, **running out of memory ends the program.** A negative length fails with `:negative_length`, with or without a limit.

## How it chooses
A partition's gain is its estimated garbage, less its estimated live bytes times `Options.trace_cost` (100%), less 1/64 of its size for sweeping. The best set is a maximum-weight closure, and a tie goes to the smallest set.

A partition that no held object could lead to is all garbage, and a type that was never traced counts as garbage, so that it gets measured. Any other type is expected to keep what its last trace found, and to grow as it did before, up to twice that size.

A trace is trusted less as the program allocates, at a rate set by the *live size*. That's the most that any one collection has found alive, or what a later one left in the heap if that's less, so it's never more than was really live at once. A partition that never changes looks worth tracing again after about 16 times the live size has been allocated, and a higher `trace_cost` stretches that toward 32. At 32 times since the last whole collection, everything counts as garbage.

**So if you collect whenever that's due, no garbage waits longer than it takes to allocate 32 times the most that was live at once, and one more interval.** That has its limits:
- Only allocation counts as time, so garbage stays in a program that has stopped allocating.
- A large structure that dies unnoticed counts as live until it's traced again, and other garbage can wait that long too. `close` it to avoid that.
- It's still a lot of memory. In test/changing_catalog.stet, 23 MiB is live and 407 MiB is reserved. A lower `trace_cost` or a limit keeps it smaller.
- If live partitions are traced one at a time, the live size is too low until they're collected together, so they're traced again sooner than they need be.

## Speed and size
test/full_size.stet keeps 4 million objects while it discards 30 million quotes. Its collections take 0.06 s in all, against over half a second for collecting everything whenever the heap doubles. Their median pause is about 0.1 ms and their longest about 35 ms.

Each `declare` and each choice looks at every type, and each collection checks the other types' pointer fields. Declaring a subtype may also visit a small record for each page. With 10,000 types of a few fields each, a declaration, a choice or a chain takes up to 20 ms, so declare them in batches and raise the interval.

A subtype has its own record of each ancestor and inherited field. So 10,000 subtypes of a type with 100 fields take 80 MiB. A line of 10,000 that each add a field takes 7.5 GiB, and up to half a second for a chain or a close.

An object has one word for its header and one for each field or item, or two for a weak pointer. One with items also stores its length, and is rounded up by less than a quarter. Each type takes at least a page of 512 words for each size that it uses. Any type can reuse freed pages, and finds them quickly however scattered they are, but they aren't returned to the system. A `Ref` takes 29 bytes of your own memory.

A word holds any Int, and counts as 8 bytes in every size, estimate, interval and limit. It's stored in 4 while its value is within about a billion of zero. A larger value takes up to twice as long to read or write as a plain 64-bit word, and its page takes 9 bytes a word until it's freed. The same goes for pointers past the first 8 GiB of `reserved_bytes()`, and for weak pointers to objects that were made after 2^30 collections.

## What's proved, and what's only tested
The proofs cover any sequence of calls that return. They don't show that a call ends or, apart from `has`, that it doesn't panic. They start from the options and types that a heap has recorded, and not from the `Options` and `Declaration`s that you gave it.

### Proved
**Nothing that you can reach is lost.** Apart from `restore`, no call frees an object that a held one leads to, and only a store changes such an object. For `close`, that goes by the holds that remain. No pointer or hold ever leads to a freed object, even from garbage. Holds are counted, and only `hold`, `release`, `close` and `restore` change them.

**A collection frees all the garbage of the types that it reports.** It follows pointers only from reachable objects of those types, and leaves every other object as it was. `collect_all` takes in every type, and `collect_types` at least those that you name. While a heap is pressed, a collection is due, and frees all its garbage, though working out whether it's pressed is only tested. A type's estimated live memory is never more than its size, or than twice its last recorded survivors.

**A close frees everything that only its hold kept alive.** It's accepted exactly when the object is in the heap and held, and otherwise changes nothing. It takes away just one hold, and collects at least the object's type and every type that this could lead to.

**References can't be confused.** No two objects of a heap ever get the same one, and only `restore` brings a freed object back. `has` is false for a freed object, and every load, store, hold, release and close refuses it. The same goes for a reference from a heap that drew a different random number.

**A load or a store is accepted exactly when** its objects are in the heap, the declared types allow it and any index is in range. Each field has its own word, or two if it's weak. A store changes just those and records nothing, a refused one changes nothing, and a load returns the Int that was stored.

**A weak pointer reads as the object last stored in it** while the heap has that object, and otherwise as empty. It starts empty, and only a store to it or a `restore` changes what it remembers. It keeps nothing alive, and a collection doesn't follow it.

**A new object is all zeros, and overlaps no other.** It has the type and length that you asked for. One with items gets the smallest slot size that it fits, which adds less than a quarter. No call makes the pages grow past the limit, at 8 bytes a word, and a refused `allocate` changes nothing. Unless its type is refused, `allocate` fails with `:negative_length` exactly when the length is negative. With no limit, it fails with `:out_of_memory` exactly when the type has items and the length is 2^40 or more.

**`restore` gives back what was saved:** the types, objects and holds, each weak pointer's reading, and the sizes and records that the estimates go by. It then accepts exactly the references that it did at that time.

**A type or a field means what it was declared as, or is refused,** whatever is undone or redone. Loads and stores refuse such a field with `:no_such_field`, and `allocate`, `collect_types` and `chain` refuse such a type with `:no_such_type`. `declare` adds a type for each declaration, or fails and adds none. It fails with `:too_many_types` exactly when it would pass 2^24 types, counting the undone ones.

**A chain is empty exactly when the types' pointers allow none.** Otherwise they allow each of its steps, whose types are in force, and no chain is shorter.

### Checked on every call, by a check that's proved
A failed check would panic before anything is freed or overwritten. It's only tested that one never fails.
- Every set that's collected includes each type whose declared fields or items could point into it. Those are the same declared types that a store is proved to go by.
- Among the sets of partitions that no other partition points into, `collect` takes one with the best estimated gain. Working out those gains, and which partitions point into which, is only tested.
- The pages that are found for reuse are free.

### Only tested
Most of these tests compare random programs of up to 10,000 objects with a slow model. They check that:
- A new heap gets the options that you give it, and a valid declaration is accepted and recorded as you wrote it. A refused batch leaves no names behind.
- A lookup finds the right type or field. The lookups, `name_of` and `object_count` refuse an undone type.
- The partitions, their order and which of them point into which all match the declared types. So a set takes in no more than it has to, and weak pointers merge nothing.
- A tie goes to the smallest set. `plan` shows the estimates and the set that `collect` goes by, and `collect_if_due` takes that set once it's due, even after a `close`.
- The estimates learn from each trace and come close, and garbage waits no longer than this page says.
- A heap is pressed when this page says, and an object that fits under the limit is accepted.
- A chain's steps name the right fields, the right chain wins a tie, and chains agree with the partitions.
- After any undos and redos of declarations, every call answers as in a heap that made just those now in force.
- Asking for a chain doesn't panic. Nor does a huge length, another heap's reference, or an undone reference, type or field.
- References to the same object are equal, and a program that copies a heap doesn't compile.
- The other failures, the counts in a `Collection`, the heap's sizes and the cost of a save are as described. Freed memory is reused, lowest first and without a long search.
- Every answer, size and refusal is the same as that of a plain heap of 64-bit words.

## Where things are
| Place | What it has |
|-|-|
| partitions.stet and the .stet files beside it | The calls. The claims are below `ObjectHeap` and at the top of its methods. |
| core/ | The private parts, such as pages, marking and the choice of a set, with their own tests. |
| specs/, core/specs/, core/snapshot.stet | The terms that the claims use. |
| core/proofs/, proofs/ | Lemmas, and the proofs that `stet prove` has saved. |
| tests/ | The tests of the calls, and their slow models. Those that look inside a heap are in partitions.tests. `stet test` runs them all. |
| test/ | Programs that check the package at full size, and this page's examples. `stet test --scripts` adds these, and needs about 7 GB of memory. |
| slow/ | Programs to build and run by hand. session.stet is the load to time a change by, and most_types.stet needs about 11 GB. |
| NOTES.md | The rules that must always hold, and some finer ones that this page leaves out. |
