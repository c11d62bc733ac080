// Terms and lemmas for claims that nothing is lost or repeated.

// Whether the list has each of its own indexes exactly once.
pub spec fn is_an_order(order: [u32]) -> Bool {
  (every number in order { number < order.size }) and is_distinct(order)
}

pub spec fn is_distinct(numbers: [u32]) -> Bool {
  every b in 0..numbers.size {
    every a in 0..b { numbers[a] != numbers[b] }
  }
}

// Whether two lists are the same, except at the given indexes.
pub spec fn only_differ_for<T: Exact>(indexes: [u32], after: [T], before: [T]) -> Bool {
  after.size == before.size and every i in 0..after.size {
    identical(after[i], before[i]) or any index in indexes { index == i }
  }
}

// Whether each list gives the index in the other at which that has its own index.
pub spec fn are_inverses(a: [u32], b: [u32]) -> Bool {
  a.size == b.size
    and (every i, j in a { j < b.size and b[j] == i })
    and every j, i in b { i < a.size and a[i] == j }
}

pub proof fn has_every_index(order: [u32]) {
  require is_an_order(order)
  claim every i in 0..order.size {
    any number in order { number == i }
  }

  pigeonhole_in_range(order, number => number, 0, order.size)
}

pub proof fn same_numbers(a: [u32], b: [u32]) {
  require is_permutation(a, b)
  claim a.size == b.size and is_distinct(a) == is_distinct(b)
  claim (every number in a { b.has(number) }) and every number in b { a.has(number) }
}

// Taking a list's items in some order keeps each exactly once.
pub proof fn reordering<T: Exact>(after: [T], before: [T], order: [u32]) {
  require is_an_order(order), before.size == order.size, after.size == order.size
  require every i, number in order { identical(after[i], before[number]) }
  claim is_permutation(after, before)

  (numbers, indexes) = (order.map(number => Int(number)), range_list(0, order.size))
  shuffles_indexes(order)
  if before.size > 0 {
    prove identical(numbers.map(i => item_at(before, i)), after)
    prove identical(indexes.map(i => item_at(before, i)), before)
  }
}

proof fn shuffles_indexes(order: [u32]) {
  require is_an_order(order)
  claim is_permutation(order.map(number => Int(number)), range_list(0, order.size))

  (numbers, indexes) = (order.map(number => Int(number)), range_list(0, order.size))
  pigeonhole_in_range(numbers, n => n, 0, order.size)
  prove every n in numbers + indexes { numbers.count_of(n) == indexes.count_of(n) } by {
    prove indexes[n] == n
    prove any each in numbers { each == n }
  }
}

spec fn item_at<T: Exact>(items: [T], i: Int) -> T {
  require items.size > 0

  items[if 0 <= i < items.size { i } else { 0 }]
}
