// An item's pass is 1 the first time that it comes, 2 the next, and so on.
pub spec fn pass_at<T: Exact + Equal>(items: [T], at: Int) -> Int {
  if 0 <= at < items.size { items[..at].count(each => each == items[at]) + 1 } else { 0 }
}

// Returns the pass of each item.
pub fn number<T: Key + Equal + Copy>(items: [T]) -> List<Int> {
  claim result.size == items.size
  claim every at in 0..items.size { result[at] == pass_at(items, at) }
  claim every later in 0..items.size, earlier in 0..later {
    if items[earlier] == items[later] { result[earlier] < result[later] }
  }

  var seen = Map<T, Int>(), passes = List<Int>()
  for at, item in items {
    invariant passes.size == at
    invariant every other: T {
      (seen.get(other) else 0) == items[..at].count(each => each == other)
    }

    invariant every done in 0..at { passes[done] == pass_at(items, done) }
    invariant every done in 0..at { passes[done] <= (seen.get(items[done]) else 0) }
    invariant every later in 0..at, earlier in 0..later {
      if items[earlier] == items[later] { passes[earlier] < passes[later] }
    }

    pass = (seen.get(item) else 0) + 1
    seen[item] = pass
    passes.push(pass)
  }

  passes
}

expect number([7, 8, 7, 9, 7, 8]) == [1, 1, 2, 1, 3, 2]
