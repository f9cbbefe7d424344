test "each candidate gets the other's inputs, and shared ones stay" {
  var roles = Roles.new(["a1", "a2", "quorum", "b2", "b1"])
  roles.pair_inputs("a1", "b1")
  roles.pair_inputs("a2", "b2")
  expect roles.swap_inputs([1, 2, 3, 4, 5]) == [5, 4, 3, 2, 1]
  expect roles.shared_inputs() == ["quorum"]
}

test "each candidate gets the other's outcomes, and shared ones stay" {
  var roles = Roles.new([])
  roles.pair_outcomes(:text("A"), :text("B"))
  expect roles.swap_outcome(:fixed(:text("B"))) == :fixed(:text("A"))
  expect roles.swap_outcome(:fixed(:text("tie"))) == :fixed(:text("tie"))
  expect roles.swap_outcome(:error) == :error
}

test "nothing has two roles" {
  var roles = Roles.new(["a", "b", "c"])
  expect roles.pair_inputs("a", "x") fails :no_such_input("x")
  expect roles.pair_inputs("a", "a") fails :input_repeated(_, _)
  roles.pair_inputs("a", "b")
  expect roles.pair_inputs("c", "b") fails :input_repeated(_, _)
  roles.pair_outcomes(:truth(true), :truth(false))
  expect roles.pair_outcomes(:nothing, :truth(true)) fails :outcome_repeated(_, _)
}
