type Address = Int where 62 <= it <= 65
type Step = add(Address) | remove(Address)

test "an object is a root until it's removed as often as it was added" (steps: List<Step>) {
  var roots = Roots.new(), counts = [0; 66]
  for step in steps {
    match step {
      :add(address) => {
        roots.add(address)
        counts[address] += 1
      }
      :remove(address) => {
        expect roots.remove(address) == (counts[address] > 0)
        if counts[address] > 0 { counts[address] -= 1 }
      }
    }

    var visited = List<Int>()
    while roots.first_in((visited.last() else -1) + 1, 512) is some(address) {
      visited.push(address)
    }

    expect visited == [62, 63, 64, 65].filter(address => counts[address] > 0)
  }
}
