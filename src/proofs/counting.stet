// A fact about ranges that the proofs of several modules need.

pub proof fn is_once_in_range(id: Int, size: Int) {
  require 0 <= size

  claim range_list(0, size).count_of(id) == Int(0 <= id < size)

  if size > 0 { is_once_in_range(id, size - 1) }
}
