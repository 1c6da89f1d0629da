// No test could wait for an era to end.
pub fn skip_to_collection(edit space: Space, count: Size) { space.collection_count = count }
