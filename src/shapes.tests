test "a mark stands for any whole number, and for nothing else" {
  expect is_instance("('A', -12, 0)", "('A', <n>, <n>)")
  expect is_instance("1200-3", "<n><n>00<n>")
  expect is_instance("<n> is 5", "<n> is <n>")
  expect is_instance("7".repeat(90), "<n>".repeat(45))
  expect not is_instance("7".repeat(44), "<n>".repeat(45))
  expect not is_instance(each("A by ", "A by -", "A by 1.5", "A by 1 ", "B by 1", ""), "A by <n>")
}
