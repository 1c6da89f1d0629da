// The reasons that a heap refuses a call.

part of partitions

// A call that fails with one of these has changed nothing.
pub type Misuse =
  | freed
  | wrong_heap
  | no_such_field
  | no_such_items
  | index_out_of_range
  | wrong_target
  | not_held
  | out_of_memory
  | negative_length
  | no_such_type

Misuse is Shown {
  fn text(self) -> Text {
    match self {
      :freed => "the object has been freed"
      :wrong_heap => "that belongs to another heap"
      :no_such_field => "the object's type doesn't have that field"
      :no_such_items => "the object's type doesn't have that kind of items"
      :index_out_of_range => "the object has no item at that index"
      :wrong_target => "the pointer's declared type doesn't allow that target"
      :not_held => "the object isn't held"
      :out_of_memory =>
        "the object would take the heap past its limit_bytes, or its length is 2^40 or more"
      :negative_length => "an object's length can't be negative"
      :no_such_type => "the type's declaration has been undone"
    }
  }
}
