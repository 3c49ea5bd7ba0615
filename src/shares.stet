// Divides a range of numbers into shares, for the cores to work on.

// Where each share of 0..size starts, and then where the last one ends.
pub fn bounds(size: Size, share_size: Size) -> List<Int> {
  require share_size > 0

  claim result.size == size.ceil_div(share_size) + 1 and are_bounds(result, size)

  List.filled_by(size.ceil_div(share_size), share => share * share_size) + [Int(size)]
}

pub spec fn are_bounds(starts: [Int], size: Int) -> Bool {
  starts.size > 0
    and starts[0] == 0
    and starts[starts.size - 1] == size
    and every later, bound in starts {
      0 <= bound <= size and every earlier in 0..later { starts[earlier] < bound }
    }
}

pub spec fn share_of(starts: [Int], item: Int) -> Int {
  claim if starts.size > 0 and starts[0] <= item < starts[starts.size - 1] {
    0 <= result < starts.size - 1 and starts[result] <= item < starts[result + 1]
  }

  (starts.find_where(bound => bound > item) else 0) - 1
}
