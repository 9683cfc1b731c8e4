// Builds patterns for the scripts, each of which has its own type of operator.
// Operands are taken, since copying them would make a deep pattern take quadratic time to build.
import egraph { Pattern }

// A caller has to give the type, as in `variable<Op>("X")`.
pub fn variable<Op: Key + Copy + Owned>(name: Str) -> Pattern<Op> { :variable(name) }

pub fn constant<Op: Key + Copy + Owned>(operator: Op) -> Pattern<Op> { :apply(operator, []) }

pub fn unary<Op: Key + Copy + Owned>(operator: Op, take a: Pattern<Op>) -> Pattern<Op> {
  :apply(operator, [a])
}

pub fn binary<Op: Key + Copy + Owned>(
  operator: Op,
  take a: Pattern<Op>,
  take b: Pattern<Op>,
) -> Pattern<Op> {
  :apply(operator, [a, b])
}
