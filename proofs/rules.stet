// Why the order of the assignments makes no difference.

part of rules

proof fn overlap_is_a_count(assignments: [Assignment], key: Int) {
  claim (assignments.count(block => block.covers(key)) <= 1) == every j, later in assignments {
    every i in 0..j { not (assignments[i].covers(key) and later.covers(key)) }
  }

  if assignments.last() is some(last) {
    earlier = assignments[..assignments.size - 1]
    overlap_is_a_count(earlier, key)
    prove assignments == earlier + [last]
    prove (earlier.count(block => block.covers(key)) > 0) == is_assigned(earlier, key)
  }
}

internal proof fn order_keeps_separate(blocks: [Assignment], others: [Assignment]) {
  require is_permutation(blocks, others), others.all(block => block.first.key <= block.last.key)
  claim are_separate(others) or not are_separate(blocks)

  unfold are_separate(blocks)
  unfold are_separate(others)
  if are_separate(blocks) {
    prove every j, later in others {
      every i in 0..j {
        others[i].last.key < later.first.key or later.last.key < others[i].first.key
      }
    } by {
      key = max(others[i].first.key, later.first.key)
      overlap_is_a_count(blocks, key)
      overlap_is_a_count(others, key)
      prove blocks.count(block => block.covers(key)) == others.count(block => block.covers(key))
    }
  }
}
