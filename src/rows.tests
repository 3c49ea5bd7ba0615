type RowNumber = u32 where it < 4

test "a row has just its own inputs, in their order" (inputs: List<(RowNumber, u8)>) {
  rows = sort_into(
    inputs,
    4,
    input => input.0,
    (_, input) => input.1,
    proof_only(inputs.map(input => u32(input.0))),
  )
  for row in 0..4 {
    expect rows.row(row) == inputs.filter(input => input.0 == row).map(input => input.1)
  }
}
