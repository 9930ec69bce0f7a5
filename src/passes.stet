// Returns the pass of each item, which is 1 the first time that it comes, 2 the next, and so on.
pub fn number<T: Key + Equal + Copy>(items: [T]) -> List<Int> {
  var seen = Map<T, Int>(), passes = List<Int>()
  for item in items {
    pass = (seen.get(item) else 0) + 1
    seen[item] = pass
    passes.push(pass)
  }

  passes
}

expect number([7, 8, 7, 9, 7, 8]) == [1, 1, 2, 1, 3, 2]
