// No test could wait for an era to end.
pub fn skip_to_collection(edit space: Space, count: Size) {
  space.collection_count = count
  space.stamp = words.stamp(count % stamp_count)
  space.era = u32((count / stamp_count) << type_bits)
}
