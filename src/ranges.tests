test split {
  0, 3 => []
  3, 3 => [Range { first: 0, end: 3 }]
  4, 3 => [Range { first: 0, end: 3 }, Range { first: 3, end: 4 }]
}
