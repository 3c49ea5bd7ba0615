// Many short lists, stored end to end in one array.

// Row r is values[starts[r]..starts[r + 1]].
pub data Rows<T: Plain> { starts: List<u32>, values: List<T> }

// Puts a value for each input into the row that row_of gives, by a stable counting sort.
pub fn group<Input: Plain, T: Plain>(
  inputs: [Input],
  row_count: Size,
  row_of: fn(Input) -> u32,
  value_of: fn(Int, Input) -> T,
) -> Rows<T> {
  require inputs.size <= u32.max_value()

  var starts = List.filled(row_count + 1, u32(0))
  first = inputs.first() else return Rows { starts, values: [] }
  for input in inputs { starts[row_of(input)] += 1 }
  for row in 1..starts.size { starts[row] += starts[row - 1] }

  // Each entry is now its row's end. Filling the row backward brings it down to the row's start.
  var values = List.filled(inputs.size, value_of(0, first))
  for at, input in reverse inputs {
    edit start = starts[row_of(input)]
    start -= 1
    values[start] = value_of(at, input)
  }

  Rows { starts, values }
}

pub fn Rows.row(self, row: Size) -> edit [T] { @values[@starts[row]..@starts[row + 1]] }
