import egraph { BadRule }
import ./helpers/notation { rule }

test "a rule's right side may use only the left side's variables" {
  expect rule("f(X)", "g(Y)") fails BadRule.unknown_variable("Y")
  expect rule("f(X, Y)", "g(X, h(Y, Z))") fails BadRule.unknown_variable("Z")
  expect rule("a", "X") fails BadRule.unknown_variable("X")
  expect rule("f(X)", "X") succeeds
  expect rule("f(X, Y)", "a") succeeds
}

test "a rule's left side can't be a bare variable" {
  expect rule("X", "f(X)") fails BadRule.bare_variable
  expect rule("a", "f(a)") succeeds
}
