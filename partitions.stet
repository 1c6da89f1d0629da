// A garbage-collected heap that's split by which types can point at which, so that one part of it
// can be collected without tracing the rest, and without a write barrier.
//
// Loads, stores and allocations are inlined into the caller's loop. The compiler only moves the
// tests that don't change out of a loop that's small, so their rare or long paths have to stay
// calls. Throughout this package, `simd fn` is there only because it stops a function being
// inlined.

pub module

part refs, misuse, allocating, limit, addresses, numbers, pointers, weak, collecting, planning, undo
part specs/heap, specs/phases, specs/weak

import clock { random_id }
import ./core/access { Access, Family, FieldRule, ItemKind }
import ./core/census { Census }
import ./core/chains
import ./core/closure { Chooser }
import ./core/ordering { Ordering }
import ./core/region { Region, other_regions_are_spared }
import ./core/roots { Roots, SavedRoots }
import ./core/schema { Layout, Schema, TypeIndex, is_in, type_index, type_indexes }
import ./core/selection { Selection }
import ./core/snapshot { Snapshot }
import ./core/space { SavedSpace, Space, Tag, type_in }
import ./core/marking { Marker, Trace }
import ./core/words { Stamp }

pub type Content = schema.Content
pub type Declaration = schema.Declaration
pub type SchemaError = schema.SchemaError
pub type TypeId = schema.TypeId
pub type PointerField = schema.PointerField
pub type NumberField = schema.NumberField
pub type WeakPointerField = schema.WeakPointerField
pub type Via = chains.Via

// An object of exactly the type `from` can point at one of exactly the type `to`.
pub data Step { from: TypeId, via: Via, to: TypeId }

// Every size is counted in words of 64 bits, however few bits a word is stored in.
const word_bytes = 8

pub data Options {
  // What tracing 100 live bytes costs, in bytes of garbage. A higher cost means less tracing, and
  // more garbage left waiting.
  trace_cost: u16 = 100,
  // How much has to be allocated before `collect_if_due` looks again.
  interval_bytes: Size = 4 << 20,
  // `allocate` refuses an object that would leave `reserved_bytes` above this.
  limit_bytes: Size? = none,
}

// Each heap draws its own at random.
type HeapId = distinct Int

// A save copies this whole, so a new field belongs here unless a load or a store reads it.
type HeapLedger {
  options: Options,
  types: Schema,
  order: Ordering,
  chooser: Chooser,
  census: Census = Census.new(),
  // The space's `allocated_words` at the last `collect`.
  last_choice_at: Size = 0,
}

// It can't be copied, since two copies would give the same reference to different objects.
pub unique type ObjectHeap {
  // Loads and stores read these three. If they're inside the ledger, the compiler moves less out of
  // a caller's loop, and slow/session.stet takes 18% more instructions.
  id: HeapId,
  rules: Access,
  regions: List<Region> = [],  // There's one for each type.
  ledger: HeapLedger,
  memory: Space = Space.new(),
  roots: Roots = Roots.new(),
  holds: ProofOnly<List<Hold>> = proof_only([]),
}
  claim @ledger.types.is_sound()
    and @ledger.types.counts_declarations()
    and @rules.follows(@ledger.types)
  claim @ledger.order.type_count() == @ledger.types.layouts.size
    and @ledger.chooser.follows(@ledger.order.sources)
  claim @memory.is_settled() and has_ranks(@memory, @rules)
  claim has_regions(@regions, @ledger.types)
    and every region in @regions { region.is_sound(@memory) }
  claim counts_holds(@regions, @holds) and lists_holds(@holds, @roots, @memory)
  // No pointer or root leads to a freed object, and no pointer breaks the declared types.
  claim Snapshot { types: @ledger.types, memory: @memory, roots: @roots }.is_sound()
  // A heap that has grown is within its limit. A new one has a page, however low that is.
  claim if @ledger.options.limit_bytes is some(limit) {
    @memory.words.count() == words.page_words or @memory.words.count() * 8 <= limit
  }
  claim every method { @id == old @id }
  claim every method except [restore] { @ledger.options == old @ledger.options }
  claim every method except [declare, restore] { identical(@ledger.types, old @ledger.types) }
  claim every method except [hold, release, close, restore] { identical(@roots, old @roots) }
  // Short of an undo, no call frees a reachable object, and only a store changes one. `close` says
  // the same itself, of all that the remaining holds lead to.
  claim every method except [close, restore] {
    every ref: Ref { @contains(ref) or not (old self).can_reach(ref) }
  }
  claim every method except [
    set_number,
    set_pointer,
    set_number_at,
    set_pointer_at,
    set_weak_pointer,
    set_weak_pointer_at,
    store,
    store_weak,
    write,
    close,
    restore,
  ] {
    every ref: Ref {
      if (old self).can_reach(ref) { (old @memory).has_same_object(@memory, ref.address) }
    }
  }
  // Only an undo brings a freed object back, whatever takes its place.
  claim every method except [restore] {
    every ref: Ref { @has_freed(ref) or not (old self).has_freed(ref) }
  }
  // A reference that's taken stays taken, even by an undo, and `allocate` never returns such a one.
  // So no two objects ever have the same reference.
  claim every method {
    every ref: Ref { @is_taken(ref) or not (old self).is_taken(ref) }
  }
  // Together, these say that a weak pointer remembers what was last stored in it.
  claim every method except [set_weak_pointer, set_weak_pointer_at, store_weak, write, restore] {
    @keeps_weak_pointers_of(old self, space.null)
  }
  claim every method except [restore] {
    every ref: Ref { @identifies(ref) or not (old self).identifies(ref) }
  }

pub fn ObjectHeap.new(options: Options = Options {}) -> ObjectHeap uses Random.bytes {
  types = Schema.new()
  order = Ordering.new(types)
  ObjectHeap {
    id: HeapId(random_id(Int.max_value())),
    rules: Access.new(types),
    ledger: HeapLedger { options, types, chooser: Chooser.new(order.sources), order },
  }
}

// Adds types that may point at each other and at earlier ones, and works out the partitions again.
// That takes time for every type there is, so declare many in one call. A failure changes nothing.
pub fn ObjectHeap.declare(edit self, declarations: [Declaration]) fails SchemaError {
  claim @keeps_objects_of(old self) and identical(@roots, old @roots)
  claim @ledger.types.extends(old @ledger.types)

  // Only this and `restore` change the types, and that makes every id so far a past one. So a type
  // or a field always means what it was declared as, or is refused.
  claim @ledger.types.keeps_ids_of(old @ledger.types)

  spec declared_count = (old @ledger.types).declared_count + declarations.size
  claim (fails :too_many_types) == (declared_count > 1 << 24)
  claim if succeeds {
    @ledger.types.layouts.size == (old @ledger.types).layouts.size + declarations.size
      and @ledger.types.declared_count == declared_count
  } else {
    identical(self, ObjectHeap { ..old self, ledger: @ledger })
      and identical(@ledger, HeapLedger { ..old @ledger, types: @ledger.types })
      and (old @ledger.types).extends(@ledger.types)
  }

  proof space.objects_are_in_range(@memory)
  @ledger.types.declare(declarations)
  @rules = Access.new(@ledger.types)
  @memory.set_ranks(@rules.families.map(family => family.first))
  spec now = Snapshot { types: @ledger.types, memory: @memory, roots: @roots }
  proof snapshot.objects_stay_sound((old self).snapshot(), now)
  @ledger.order = Ordering.new(@ledger.types)
  @ledger.chooser = Chooser.new(@ledger.order.sources)
  for index in @regions.size..@ledger.types.layouts.size {
    invariant @regions.size == index and counts_holds(@regions, @holds)
    invariant every other, region in @regions {
      Int(region.type_index) == other
        and region.suits(@ledger.types.layouts[other])
        and region.is_sound(@memory)
    }

    @regions.push(Region.new(TypeIndex(index), @ledger.types.layouts[index]))
  }
}

pub fn ObjectHeap.type_named(self, name: Str) -> TypeId fails SchemaError {
  @ledger.types.id_at(@ledger.types.type_named(name))
}

inline fn ObjectHeap.index_of(self, id: TypeId) -> TypeIndex fails Misuse {
  @ledger.types.index_of(id) else fail :no_such_type
}

pub fn ObjectHeap.name_of(self, id: TypeId) -> Str fails Misuse {
  @ledger.types.layout(@index_of(id)).name
}

// Look a field up once, and keep it. It also works on the types that extend its owner. Each kind
// has its own call so that its id has its own type, and can't be given to another kind's load or
// store.
pub fn ObjectHeap.pointer_field(self, owner: TypeId, name: Str) -> PointerField fails SchemaError {
  layout = @layout_of(owner)
  if layout.field_named(name) is some(:pointer(field)) { return field }
  fail :no_pointer_field(layout.full_name(name))
}

pub fn ObjectHeap.number_field(self, owner: TypeId, name: Str) -> NumberField fails SchemaError {
  layout = @layout_of(owner)
  if layout.field_named(name) is some(:number(field)) { return field }
  fail :no_number_field(layout.full_name(name))
}

pub fn ObjectHeap.weak_pointer_field(self, owner: TypeId, name: Str) -> WeakPointerField
    fails SchemaError {
  layout = @layout_of(owner)
  if layout.field_named(name) is some(:weak_pointer(field)) { return field }
  fail :no_weak_pointer_field(layout.full_name(name))
}

inline fn ObjectHeap.layout_of(self, owner: TypeId) -> read Layout fails SchemaError {
  @ledger.types.layout(@ledger.types.index_of(owner) else fail :no_such_type)
}

// Each partition's types. An ordinary pointer can only lead into its own partition or a later one.
pub fn ObjectHeap.partitions(self) -> List<List<TypeId>> {
  @ledger.order.members
    .filter(members => not members.is_empty())
    .map(members => @ledger.types.ids_at(members))
}

// A shortest chain of ordinary pointers by which an object of exactly one type could lead to one of
// exactly another, or no steps if there's none. From a type to itself, it's the shortest loop. In a
// tie, the first step that differs decides, by the earlier field and then the earlier type.
pub fn ObjectHeap.chain(self, from: TypeId, to: TypeId) -> List<Step> fails Misuse {
  claim if @ledger.types.has_type(from) and @ledger.types.has_type(to) {
    succeeds
  } else {
    fails :no_such_type
  }

  claim if succeeds {
    chains.is_shortest(@ledger.types, links_of(result), type_index(from), type_index(to))
      and every step in result {
        @ledger.types.has_type(step.from) and @ledger.types.has_type(step.to)
      }
  }

  chains.shortest(@ledger.types, @index_of(from), @index_of(to)).map(step => {
    Step { from: @ledger.types.id_at(step.from), via: step.via, to: @ledger.types.id_at(step.to) }
  })
}

// The objects of exactly this type, including any garbage that hasn't been collected.
pub fn ObjectHeap.object_count(self, id: TypeId) -> Size fails Misuse {
  @regions[Int(@index_of(id))].object_count()
}

// The size of all the objects, including any garbage that hasn't been collected.
pub inline fn ObjectHeap.used_bytes(self) -> Size {
  @ledger.census.used_words(@memory.ledger.allocated_words) * word_bytes
}

// The size of all the pages, including the free ones. Only `restore` can lower it.
pub fn ObjectHeap.reserved_bytes(self) -> Size { @memory.words.count() * word_bytes }

// The memory that those pages take, which is half their size if no word needs over 31 bits.
pub fn ObjectHeap.stored_bytes(self) -> Size { @memory.words.stored_bytes() }
