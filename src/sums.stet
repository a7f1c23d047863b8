// Lemmas about sums, for the proofs of totals.

pub spec fn has_no_repeats<T: Exact + Equal>(items: [T]) -> Bool {
  every i in 0..items.size {
    every j in 0..i { items[j] != items[i] }
  }
}

// A sum that counts only `wanted` has just that one term.
pub proof fn one_term<T: Exact + Equal>(items: [T], wanted: T, term: Int, f: fn(T) -> Int) {
  require has_no_repeats(items)
  require every item in items {
    f(item) == if item == wanted { term } else { 0 }
  }

  decreases items.size
  claim items.sum(f) == if items.has(wanted) { term } else { 0 }

  if items.size > 0 { one_term(items[..items.size - 1], wanted, term, f) }
}

// Two sums are equal if they differ only in their order, and in terms that are 0.
pub proof fn same_terms<T: Exact + Equal>(a: [T], b: [T], f: fn(T) -> Int, g: fn(T) -> Int) {
  require has_no_repeats(a), has_no_repeats(b)
  require every x in a {
    f(x) == if b.has(x) { g(x) } else { 0 }
  }

  require every y in b { a.has(y) or g(y) == 0 }
  claim a.sum(f) == b.sum(g)

  sum_by_rows_or_columns(a, b, (x, y) => if x == y { g(y) } else { 0 }, f, g)
}
