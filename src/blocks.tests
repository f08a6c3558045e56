test "blocks move along chains and round cycles" {
  var items = copy "aabbccddeeffg".bytes
  move(edit items, [1, 2, none, 4, 3, 5], 2)
  expect items == "bbcccceeddffg".bytes
}

test "blocks are grouped at the front of their regions" {
  (sources, filled) = group([1, none, 0, 1, none], 2, 3)
  expect sources == [2, none, none, 0, 3] and filled == [1, 2]
}
