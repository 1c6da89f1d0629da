# partitions
A garbage-collected heap that collects one part at a time, with no write barrier.

You declare types and their fields. Types that can lead to each other form a partition, and the partitions are ordered so that ordinary pointers only go from earlier ones to later ones. The collector estimates each partition's garbage and the cost of tracing it. Among the sets of partitions that nothing outside can point into, it picks the one with the best gain, and traces only that. So if quotes point at walls, and walls never point back, discarded quotes are freed without reading a single wall. A wall can still remember a quote, by a weak pointer. Below, a pointer is an ordinary one unless it's called weak.

## Using it
Add the package with `stet add DIR local/partitions`, where DIR is this folder. Its entry in your package.stet needs the line `may use Random.bytes`.

```stet
import local/partitions { Declaration, ObjectHeap }

fn main() {
  var heap = ObjectHeap.new()
  heap.declare([
    Declaration { name: "Wall", fields: [("height", :number)] },
    Declaration { name: "Quote", fields: [("wall", :pointer("Wall"))] },
  ])

  wall_type = heap.type_named("Wall")
  quote_type = heap.type_named("Quote")
  height = heap.number_field(wall_type, "height")
  quoted_wall = heap.pointer_field(quote_type, "wall")

  wall = heap.allocate(wall_type)
  heap.set_number(wall, height, 2400)
  heap.hold(wall)  // A variable doesn't keep an object alive, but this does.

  for _ in 0..1_000_000 {
    quote = heap.allocate(quote_type)
    heap.set_pointer(quote, quoted_wall, wall)
    heap.collect_if_due()  // Call this wherever all that you still need is held, or pointed at.
  }

  heap.collect()
  Console.print("{heap.object_count(quote_type)} quotes, and a wall of {heap.number(wall, height)}")
}
```
It prints `0 quotes, and a wall of 2400`. demo/main.stet is a longer example, which shows the estimates and a merge of partitions. Build it with `stet build demo/main.stet -o tmp/demo`, and run `tmp/demo`.

| Call | What it does |
|-|-|
| `declare(declarations)` | Adds types, and updates the partitions. A type may have a `parent`, and an array of `items`. |
| `type_named`, `pointer_field`, `number_field`, `weak_pointer_field` | Look up a type or a field. Do that once, and keep the answer. |
| `allocate(type, length)` | Makes a zeroed object. `length` is for a type with items. It never collects. |
| `pointer`, `set_pointer`, `number`, `set_number`, `weak_pointer`, `set_weak_pointer` | Read and write a field. The same names with `_at` are for an item, and `length` counts those. |
| `hold`, `release` | Add and remove a root. They're counted. |
| `has(object)` | Says whether an object is still in the heap. Any other call refuses a freed one, with `:freed` if nothing else is wrong, and another heap's with `:wrong_heap`. |
| `collect()` | Collects the best set, which is empty if none would gain anything. |
| `collect_if_due()` | Does that once `Options.interval_bytes` (4 MiB) has been allocated since the last time, or while the heap is pressed for room under its limit. |
| `collect_types(types)`, `collect_all()` | Collect these types and all that could lead to them, or everything. |
| `close(object)` | Releases one hold, and at once frees all that only it kept alive. |
| `save()`, `restore(saved)` | Save the heap's state, and go back to one. |
| `partitions()`, `plan()` | List the partitions in order, or their estimates and what `collect` would choose. |
| `chain(from, to)` | Gives a shortest chain of pointers by which one type could lead to another. |
| `object_count(type)`, `used_bytes()`, `reserved_bytes()` | Say how full the heap is, counting 8 bytes for each word. |
| `stored_bytes()` | Says how much memory the pages really take, which is usually half of `reserved_bytes()`. |

A pointer that's declared with a type can also lead to its subtypes, so a new subtype can merge partitions. No object moves when that happens. Use a type or a field only with the heap that it came from. That isn't checked: in any other heap it may stand for something else.

References are checked. `ObjectHeap.new` draws a random number of 63 bits, which each of the heap's references carries, and no other answer depends on it. The chance that two given heaps draw the same one, and so accept each other's references, is about 1 in 9 × 10^18. That any two of a million heaps do is about 1 in 18 million.

## Closing an object, to get its room back at once
After a `release`, the estimates may go on counting what you released as alive, so `collect` can leave it for a long time. `close` doesn't go by them. This goes on from the example above:

```stet
quote = heap.allocate(quote_type)
heap.set_pointer(quote, quoted_wall, heap.allocate(wall_type))
heap.hold(quote)

done = heap.close(quote)
Console.print("{done.freed_objects} freed, {heap.has(wall)}")  // 2 freed, true
```
- It releases one hold, and then collects the object's exact type and every type that this could lead to. Subtypes and inherited fields count, and weak pointers don't.
- Like `collect_types`, it also takes in every type that could lead to one of those, and it traces nothing else. So if quotes point at walls, closing a house traces the quotes too, since one may still need a wall. A weak pointer avoids that.
- **A close can take as long as a whole collection,** however small the object. Closing one quote that could point at a wall traces every wall that's alive.
- All the garbage of those types goes, even if the object is still held. So you can release eight houses, and close the ninth.
- It returns a `Collection`, and the estimates learn from it as from any other. It doesn't start `collect_if_due`'s interval again.
- It's refused as `release` is, with `:freed`, `:wrong_heap` or `:not_held`, and then changes nothing.

## Finding the field that merged two types, and making it weak
If a wall names its last quote, walls and quotes can lead to each other, and are always collected together. Two types are in one partition when there's a chain each way, so ask for the one that you didn't intend:

```stet
var heap = ObjectHeap.new()
heap.declare([
  Declaration { name: "Wall", fields: [("last", :pointer("Quote"))] },
  Declaration { name: "CutList", items: :pointer("Wall") },
  Declaration { name: "Quote", fields: [("cuts", :pointer("CutList"))] },
])

for step in heap.chain(heap.type_named("Wall"), heap.type_named("CutList")) {
  via = if step.via is :field(name) { name } else { "its items" }
  Console.print("{heap.name_of(step.from)} by {via} to {heap.name_of(step.to)}")
}
```
It prints `Wall by last to Quote`, and then `Quote by cuts to CutList`. The step that shouldn't keep its target alive is `last`. Change its declaration to `("last", :weak_pointer("Quote"))`, and the chain is empty and there are three partitions. If there's still a chain, another field joins them too. Then use the weak calls for that field:

```stet
(wall_type, quote_type) = (heap.type_named("Wall"), heap.type_named("Quote"))
last = heap.weak_pointer_field(wall_type, "last")
(wall, quote) = (heap.allocate(wall_type), heap.allocate(quote_type))
heap.hold(wall)
heap.set_weak_pointer(wall, last, quote)
Console.print("{heap.weak_pointer(wall, last) == quote}")  // true

heap.collect_types([quote_type])  // This reads no wall.
Console.print("{heap.weak_pointer(wall, last) is none}")  // true
```
- A weak pointer keeps nothing alive. It reads as its target for as long as the heap has that, even as garbage, and you can then hold the target or point at it to keep it. Once the target is freed, it reads as none.
- It takes two words, or 16 bytes in every size, estimate, interval and limit. Items can be weak too. Inheritance, subtypes and refusals are as for ordinary pointers, and asking for one kind as another is refused.
- A chain goes from exactly one type to exactly another, and has at least one step, so a type and itself give its shortest loop. A step may use an inherited field, or lead to a subtype of the declared type.
- Among the shortest chains, the first step that differs decides. The earlier field wins, with inherited fields first and items last, and then the next type that was declared earlier.

## Undo
A heap can't be copied. Save its state instead, and go back to any saved state, in any order and as often as you like. This goes on from the first example:

```stet
before = heap.save()
tall_wall = heap.allocate(wall_type)
heap.set_number(tall_wall, height, 2700)
after = heap.save()

heap.restore(before)  // Undo.
Console.print("{heap.has(tall_wall)}, {heap.number(wall, height)}")  // false, 2400

heap.restore(after)  // Redo.
Console.print("{heap.number(tall_wall, height)}")  // 2700
```
The types, objects, holds, sizes and estimates come back as they were saved, and each weak pointer reads as it did then. Every reference to one of those objects works, even if the object was freed in between, and the heap's other references fail with `:freed`. Restoring another heap's `SavedHeap` fails with `:wrong_heap`.

While its declaration is undone, a field fails with `:no_such_field`, and every call that takes such a type fails with `:no_such_type`. That comes before any other failure, and changes nothing. Declaring the same name again makes a new type with new fields, so look those up again. The old ones work again after a redo. An inherited field goes by the type that declared it. The failure is a `SchemaError` when you look up a field, and otherwise a `Misuse`, so where a block can fail with both, write `catch Misuse.no_such_type`.

What's declared after an undo works just as what's declared before one. A chain, with its ties and its fields' names, is the same as in a heap that made only the declarations now in force, and its steps never give an undone type.

`save` copies the types, the pages that are in use and about 10 to 40 bytes for each free page, and a saved state keeps that memory until you drop it. `restore` builds the whole heap again, with its free pages.

## A limit on memory
With `ObjectHeap.new(Options { limit_bytes: 1 << 30 })`, `allocate` fails with `:out_of_memory` exactly when the object would leave `reserved_bytes()` above the limit, however large its length. That changes nothing and starts no collection, so you can collect and try again. Unless the heap is pressed, `collect` may miss some garbage, so call `collect_all`.

A collection is *whole* if it takes in every type that has objects, whichever call starts it. A heap is *pressed* while `used_bytes()` is more than halfway from what the last whole collection left, or 0 before any, to its limit. A collection is then due whatever the interval, and the estimates and `plan` count every object as garbage, so that collection frees all the garbage there is. An undo puts the starting point back too.

An allocation can still be refused with garbage waiting:
- If you haven't called `collect_if_due` since the heap became pressed.
- If the object is large. A heap that isn't pressed may have only half the room that the last whole collection left, and an object needs its pages in one run.
- If the room is in gaps, since pressure goes by used bytes and the limit by reserved ones. **A partly used page serves only its own type and size,** so a few scattered survivors can hold every page. And **after each 2^31 collections, the gaps in older pages go unused** until those pages are empty.
- If the last whole collection left the heap nearly full, and objects have died since. Releasing one doesn't press the heap, so `close` it.

A negative length fails with `:negative_length`, whether or not there's a limit.

**Real memory can pass the limit.** It counts 8 bytes a word, but a page that has held a large value takes 9. It also leaves out saved states, the types, the bitmaps and a trace's working memory.

By default there's no limit, and only a length of 2^40 or more fails with `:out_of_memory`. With a shorter one, or a limit that's more than the machine has, running out of memory ends the program, as it does for a List.

## How it chooses
A partition's gain is its estimated garbage, less its estimated live bytes times `Options.trace_cost` (100%), less 1/64 of its size for sweeping. The best closed set is a maximum-weight closure, which is found by a maximum flow.

- If no root could lead to a partition, it's all garbage.
- Otherwise each type is expected to keep what its last trace found, and to grow as it did before, up to twice that size. A type that was never traced counts as garbage, so that it gets measured.
- A trace is trusted less as the program allocates. By default, a partition that never changes looks worth tracing again after about 16 times the *live size* has been allocated. A higher `trace_cost` stretches that toward 32 times.
- Once 32 times the live size has been allocated since every type with objects was last collected together, everything counts as garbage, as it does while the heap is pressed.

The live size is the most that any one collection has found alive, and it drops to what a collection leaves in the heap if that's less. So it's never more than was really live at once, however many types have come and gone. **If you collect whenever that's due, no garbage waits longer than it takes to allocate 32 times the most that was live at once, and one more interval.** That has its limits:
- Only allocation counts as time, so garbage stays in a program that has stopped allocating.
- A large structure that dies unnoticed counts as live until it's traced again, and other garbage can wait that long too. `close` it to avoid that.
- It's still a lot of memory. In test/changing_catalog.stet, 23 MiB is live, and the heap reserves 407 MiB. A lower `trace_cost` or a limit keeps it smaller.
- If the live objects are in partitions that are traced one at a time, the live size is too low until they're collected together, so they're traced again sooner than they need be.

## Speed and memory
slow/session.stet is the load that the package is tuned for: 300 types, 200,000 parts, 2 million walls and 30 million quotes. It takes 45 to 70 s on a busy shared machine, where the untuned package took 100 to 135 s, and peaks at 75 MiB, where that took 142. Under 5% of the time is in collections. Most is spent waiting for walls and parts to come from memory. The tests of each reference's heap and of the limit add about 6%, and those for undone types and fields about 3%.

test/full_size.stet keeps 2 million walls and 2 million parts, while it makes and discards 30 million quotes, each with a cut list. These are its times on one core.

| Collecting | Time in collections | Median pause | Longest | Objects traced | Reserved |
|-|-:|-:|-:|-:|-:|
| By partitions | 0.06 s | 0.05 ms | 35 ms | 5 million | 80 MiB |
| The whole heap, whenever it doubles | 0.9 s | 35 ms | 47 ms | 104 million | 153 MiB |

- The allocations and stores take about a second and a half either way. The longest pause is the one time that the walls were measured again.
- Each `declare` and each choice looks at every type. For 10,000 types, those take about 8 ms and 3 to 20 ms. With that many, declare them in batches and raise the interval. Each collection checks its set against the other types' pointer fields, which takes about a microsecond for each thousand. Declaring a subtype may visit a small record for each page too.
- In test/ten_houses.stet, a `close` that frees nine houses of 400,000 walls takes 10 ms. Collecting everything takes over 60 ms, since that also traces 4 million strokes. Finding the types to close adds about 0.03 ms among 300 types, and 1 ms among 10,000.
- A chain among 10,000 types takes 10 ms or less (test/long_chains.stet).
- Those times are for types with a few fields each. A subtype has its own record of each ancestor and inherited field, so 10,000 subtypes of a type with 100 fields take 80 MiB, and a line of 10,000 that each add a field takes 7.5 GiB, and 0.15 to 0.45 s for a chain or a `close`.
- A `Ref` takes 29 bytes of your own memory, while a pointer in the heap is one word.
- An object has a word for its header, and one for each field or item, or two if that's a weak pointer. One with items also stores its length, and is rounded up by less than a quarter. Each type takes at least a page of 512 words for each size that it uses.
- A word holds any Int, and counts as 8 bytes in every size, estimate and interval. It's stored in 4 while its value is within about a billion of zero. A page that has held a larger value takes 9 bytes a word until it's freed, and such a value takes up to twice as long to read or write as it would in a plain 64-bit word. The same goes for pointers past the first 8 GiB of `reserved_bytes()`, which test/far.stet checks, and for weak pointers to objects that were made after 2^30 collections.
- Weak pointers add nothing to a pause. In test/last_quotes.stet, freeing 100,000 quotes takes about 0.025 ms, whether 20,000 walls or 2 million remember them.
- Freed pages are reused by any type, and finding some takes about as long however scattered they are. They aren't returned to the system.

## What's proved, and what's tested
**Proved,** for any sequence of calls that return:
- Apart from `restore`, no call frees an object that a held one leads to, and only a store changes such an object. For `close`, that goes by the holds that remain.
- A collection frees all the garbage of the types that it reports, and leaves every other object as it was, word for word. It follows pointers only from reachable objects of those types. `collect_all` collects every type, and `collect_types` at least those that you name.
- While a heap is pressed, a collection is due, and it frees all the garbage in the heap. Working out whether it's pressed is only tested.
- `close` is accepted exactly when the object is in the heap and held. It takes away just one hold, and frees everything that only that hold kept alive. It collects at least the object's type and every type that this could lead to. A refused close changes nothing.
- No pointer or hold ever leads to a freed object, even from garbage that's left for later.
- Only `restore` brings a freed object back, whatever takes its place. `has` is false for it, and every load, store, hold, release and close refuses it. They do the same for a reference from a heap that drew a different random number.
- No two objects of a heap ever get the same reference, whatever is undone or redone.
- A type or a field means what it was declared as, or is refused, whatever is undone or redone. Loads and stores refuse such a field with `:no_such_field`, and `allocate`, `collect_types` and `chain` refuse such a type with `:no_such_type`. It's only tested that the lookups, `name_of` and `object_count` do.
- `restore` gives the types, objects and holds that were saved, and the sizes and records that the estimates go by. It then accepts exactly the references that it did at that time.
- Unless its type is refused, `allocate` fails with `:negative_length` exactly when the length is negative. With no limit, it fails with `:out_of_memory` exactly when the type has items and the length is 2^40 or more.
- No call makes a heap's pages grow past its limit, counting 8 bytes a word, and a refused `allocate` changes nothing. It's only tested that an object that fits under the limit is accepted.
- A load or a store is accepted exactly when its objects are in the heap, the declared types allow it and any index is in range. Each field has a word of its own, or two if it's weak. A store changes just those and records nothing, and a refused one changes nothing. A word keeps any Int, and a load returns it.
- A weak pointer starts empty. It reads as the object that was last stored in it while the heap has that object, and otherwise as empty, whatever takes its place. No call but a store to it or a `restore` changes what it remembers, and `restore` gives it the reading that it had. Its words aren't among the pointers that keep an object alive, or that a collection follows.
- `chain` is empty exactly when the types' pointers allow no chain. Otherwise they allow each of its steps, whose types are in force, and no chain is shorter. It's only tested that asking for one doesn't panic.
- A new object has the type and length that you asked for, is all zeros, and overlaps no other. Holds are counted, and only `hold`, `release`, `close` and `restore` change them.
- An object with items gets the smallest of the heap's slot sizes that it fits, which adds less than a quarter to its size.
- `declare` adds a type for each declaration, or fails and adds none. It fails with `:too_many_types` exactly when it would pass 2^24 types, counting the undone ones.
- The estimate of a type's live memory is never more than its size, or than twice the survivors that were last recorded for it.

**Checked on every call, by a check that's proved.** A failed check would panic before anything is freed or overwritten, and it's only tested that one never does.
- Every set that's collected, by any of the calls, includes each type whose declared fields or items could point into it. Those are the same declared types that a store is proved to go by.
- Among the sets of partitions that no other partition points into, `collect` takes one with the best estimated gain. Working out each partition's gain, and which partitions point into which, is only tested.
- The pages that are found for reuse are free.

**Where the proofs stop.** They don't show that a call ends, or, apart from `has`, that it doesn't panic. They start from the options and types that a heap has recorded, and not from the `Options` and `Declaration`s that you gave it. The claims are below `ObjectHeap` and at the top of its methods, and specs/, core/snapshot.stet and core/specs/ define their terms.

**Only tested,** mostly by comparing random programs of up to 10,000 objects with a slow model:
- A new heap gets the limit and the other options that you give it.
- A valid declaration is accepted, and gets the parent, fields and items that it names. Looking up a name gives the right type or field, and a refused batch leaves no names behind.
- After each declaration, the partitions, their order and which of them point into which all match the declared types. So it's only tested that a set takes in no more than it has to, and that weak pointers merge nothing.
- Which field a chain's step names, which chain wins a tie, and that chains agree with the partitions.
- After any undos and redos of declarations, every call answers as it does in a heap that made just those now in force (tests/undo/later_declarations.tests).
- `plan` shows the estimates and the set that `collect` goes by, and `collect_if_due` takes that set once it's due, even after a `close`. A tie goes to the smallest set. What an estimate learns from a trace, how close it comes and how long garbage waits are only tested too.
- Another heap's reference or an undone one is refused without a panic. So are an undone type or field, and a huge length. References to the same object are equal, and a program that copies a heap doesn't compile.
- Which failure a refused call gives, where that isn't listed above, the counts in a `Collection`, the heap's sizes, what a save costs, and that freed memory is reused, lowest first and without a long search.
- Every answer, size and refusal is the same as that of a plain heap of 64-bit words (tests/plain.tests).

`stet test --scripts` needs about 7 GB of memory, mostly for test/far.stet. It doesn't run slow/most_types.stet, which declares all 2^24 types and needs about 11 GB.
