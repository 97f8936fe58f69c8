test "an exclusion cuts a hole in what's included" {
  members = Members {
    included: [Range { first: 1, last: 9 }, Range { first: 5, last: 5 }],
    excluded: [Range { first: 5, last: 5 }, Range { first: 9, last: 20 }],
  }

  expect members.expand().ranges == [Range { first: 1, last: 4 }, Range { first: 6, last: 8 }]
}

test "surrogates are never in a table" {
  expect Members { included: [Range { first: 0, last: 0x10FFFF }] }.expand().ranges
    == [Range { first: 0, last: 0xD7FF }, Range { first: 0xE000, last: 0x10FFFF }]
}
