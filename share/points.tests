expect [0, 1, 2, 3, 4, 5, 99].map(rematches => for_win(0, rematches)) == [16, 8, 4, 2, 1, 0, 0]
expect [0, 1, 2, 3, 4, 5].map(rematches => for_win(900, rematches)) == [31, 15, 7, 3, 1, 0]
expect for_win(200, 0) == 24 and for_win(-200, 0) == 8

test "the table is Elo's formula, kept from 1 to 31" {
  for gap in -1500..=1500 {
    exact = 32.0 / (1.0 + F64(10).pow(F64(-gap) / 400.0))
    expect in_full(gap) == exact.round().to_int_clamped(1, 31)
  }
}
