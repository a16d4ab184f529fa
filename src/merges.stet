// Merges, and lists in which each merge is built from what comes before it.

// The bytes of text that a token stands for.
pub type Token = List<u8>

pub type Merge {
  pub readonly left: Token,
  pub readonly right: Token,
  pub readonly token: Token,
  pub readonly count: Text?,      // The digits that say how often it fired, if the list has them.
  pub readonly source: List<u8>,  // Its line in the file, which is written back untouched.
}
  claim @token == @left + @right and @left.size > 0 and @right.size > 0
  claim if @count is some(digits) { is_count(digits) }

pub fn is_count(digits: Str) -> Bool {
  not digits.is_empty() and digits.bytes.all(byte => byte.is_digit())
}

// Whether they're the same to a tokenizer, whatever their lines' spacing and endings.
pub spec fn is_same_merge(a: Merge, b: Merge) -> Bool {
  a.left == b.left and a.right == b.right and a.count == b.count
}

pub spec fn is_same_list(a: [Merge], b: [Merge]) -> Bool {
  a.size == b.size and every rank, merge in a { is_same_merge(merge, b[rank]) }
}

pub fn Merge.new(left: [u8], right: [u8], count: Str?, source: [u8]) -> Merge {
  require not left.is_empty() and not right.is_empty()
  require if count is some(digits) { is_count(digits) }

  Merge { left, right, token: concat([left, right]), count, source }
}

// A merge's rank is its position here, counted from 0.
pub type MergeList { pub readonly merges: List<Merge> }
  claim is_well_built(@merges)

// Whether the part is a single byte, or is made by one of the first `rank` merges.
pub spec fn is_made_before(merges: [Merge], rank: Int, part: [u8]) -> Bool {
  part.size == 1 or any maker, merge in merges { maker < rank and merge.token == part }
}

pub spec fn is_well_built(merges: [Merge]) -> Bool {
  every rank, merge in merges {
    is_made_before(merges, rank, merge.left) and is_made_before(merges, rank, merge.right)
  }
}

// The merge at `rank` has a part that no earlier merge makes.
pub data MissingPart { rank: Size, part: Token }

pub fn MergeList.checked(take merges: List<Merge>) -> MergeList {
  claim succeeds == is_well_built(old merges)
  claim if succeeds { result.merges == old merges }

  var made = Set<Token>()
  for rank, merge in merges {
    invariant every part: Token {
      is_available(made, part) == is_made_before(merges, rank, part)
    }

    if not is_available(made, merge.left) { fail MissingPart { rank, part: merge.left } }
    if not is_available(made, merge.right) { fail MissingPart { rank, part: merge.right } }
    made.add(merge.token)
  }

  MergeList { merges }
}

pub fn is_available(made: Set<Token>, part: Token) -> Bool { part.size == 1 or made.has(part) }

// For a caller that has proved what `checked` would test.
pub fn MergeList.proved(take merges: List<Merge>) -> MergeList {
  proved require is_well_built(merges)
  claim result.merges == old merges

  MergeList { merges }
}
