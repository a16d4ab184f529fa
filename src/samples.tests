// Merge lists for the tests of several modules.
import ./merges { Merge, MergeList }

// Reads pairs such as "a b, ab c". Each merge fired 100 times, less its rank.
pub fn merges_of(pairs: Str) -> List<Merge> {
  var found = List<Merge>()
  for pair in pairs.split(',') {
    [left, right] = pair.words().list() else continue
    count = "{100 - found.size}"
    found.push(Merge(left, right, count, "{left} {right} {count}\n"))
  }

  found
}

pub fn list_of(pairs: Str) -> MergeList { MergeList.checked(merges_of(pairs)) }
