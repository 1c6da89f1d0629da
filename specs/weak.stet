// The terms that the claims about weak pointers use.

part of partitions

// Its address and birth can't be taken for another object's, whether or not it's still here.
spec fn ObjectHeap.identifies(self, object: Ref) -> Bool {
  birth = space.birth_of(object.stamp, object.tag)
  is_occupied = @memory.is_used(object.address)
    and @memory.word(object.address) is :stamp(stamp)
    and space.birth_of(stamp, @memory.tag(object.address)) == birth
  if is_occupied { @contains(object) } else { birth < @memory.ledger.epoch }
}

spec fn ObjectHeap.has_weak_pointer(self, at: Int) -> Bool {
  any address: Int { @snapshot().is_weak(address, at) }
}

// This is what was last stored in the weak pointer at `at`. It may have been freed since.
spec fn ObjectHeap.remembers(self, at: Int, stored: Ref?) -> Bool {
  object = stored else return @memory.value(at) == space.null
  @memory.value(at) == object.address
    and @memory.value(at + 1) == space.birth_of(object.stamp, object.tag)
    and @identifies(object)
}

// The reading is what was last stored while the heap has that, and otherwise it's empty.
spec fn ObjectHeap.reads_as(self, at: Int, reading: Ref?) -> Bool {
  (if reading is some(object) {
    @contains(object) and @ledger.types.has_type(object.type_id())
  })
    and every stored: Ref? {
      if @remembers(at, stored) {
        if stored is some(object) and @contains(object) {
          reading?.address == object.address
        } else {
          reading is none
        }
      }
    }
}

// In each object that's still here, every weak pointer is as it was, apart from one at `changed`.
spec fn ObjectHeap.keeps_weak_pointers_of(self, before: ObjectHeap, changed: Int) -> Bool {
  every address: Int {
    every at: Int {
      if before.snapshot().is_weak(address, at) and @memory.is_object(address) {
        @snapshot().is_weak(address, at)
          and (at == changed
            or (@memory.value(at) == before.memory.value(at)
              and @memory.value(at + 1) == before.memory.value(at + 1)))
      }
    }
  }
}

// One weak pointer has a new target, and nothing else in the heap has changed.
spec fn ObjectHeap.has_stored_weak(self, before: ObjectHeap, at: Int, target: Ref?) -> Bool {
  identical(self, ObjectHeap { ..before, memory: @memory })
    and @memory.has_stored_pair(before.memory, at)
    and @remembers(at, target)
    and @keeps_weak_pointers_of(before, at)
}
