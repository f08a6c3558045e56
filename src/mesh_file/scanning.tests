test "ordinary lines are read the quick way" {
  spare = " ".repeat(40)
  var content = Content {}
  expect content.quick_point("point 123456789 -1.5 2e3 1.5e+00\r\n{spare}") == 34
  expect content.quick_element(Numbering.consecutive(9), "element  bar\t1 9 \n{spare}") == 18
  expect content.quick_load(Numbering.consecutive(9), "load 9 0 0 -9.81\n{spare}") == 17
}
