#!/bin/sh
# Checks that a program which copies a heap doesn't compile. Two copies would give the same
# reference to different objects.
set -e
mkdir -p tmp
folder=$(mktemp -d tmp/copies_XXXXXX)
trap 'rm -r "$folder"' EXIT

check() {
  cat > "$folder/main.stet" <<END
import partitions { ObjectHeap }

fn main() {
  var heap = ObjectHeap.new()
  before = $1
  heap.collect_all()
  _ = before
}
END
  stet check "$folder/main.stet" 2>&1
}

check 'heap.used_bytes()'
for copying in 'heap' 'copy heap' '[heap]'; do
  if check "$copying" > /dev/null; then
    echo "\`before = $copying\` compiles"
    exit 1
  fi
done
