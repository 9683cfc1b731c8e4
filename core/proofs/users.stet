// Shows that walking the lists of uses side by side meets each use once.
part of pool

// For each operand, its node if it names one of the classes, or else `nothing`.
spec fn Pool.users_of(self, classes: [u32]) -> [u32] {
  opaque

  claim result.size == @uses.size
  claim every at, use in @uses {
    result[at] == if classes.has(@operands.get(at) else nothing) { use.node } else { nothing }
  }

  range_list(0, @uses.size).map(at => if classes.has(@operands.get(at) else nothing) {
    (@uses.get(at) else Use { node: nothing, next: nothing }).node
  } else {
    nothing
  })
}

// The cursors are in different lists, and `left` has just the users from each cursor on.
spec fn Pool.is_walking(self, cursors: [u32], left: [u32]) -> Bool {
  opaque
  left.size == @uses.size
    and @operands.size == @uses.size
    and @ranks.uses.size == @uses.size
    and (every cursor in cursors { cursor < @uses.size and @is_leader(@operands[cursor]) })
    and cursors.all_distinct(cursor => @operands.get(cursor) else nothing)
    and (every cursor in cursors {
      every at, user in left {
        if @operands[at] == @operands[cursor] {
          (user != nothing) == (@ranks.uses[at] <= @ranks.uses[cursor])
        }
      }
    })
    and every at, user in left {
      user == nothing
        or (user == @uses[at].node and any cursor in cursors { @operands[cursor] == @operands[at] })
    }
}

spec fn Pool.after_step(self, cursors: [u32]) -> [u32] {
  first = cursors.first() else return []
  use = @uses.get(first) else return []
  if use.next == nothing { cursors[1..] } else { cursors[1..] + [use.next] }
}

proof fn walk_starts(pool: Pool, classes: [u32]) {
  require pool.is_valid()
    and classes.all_distinct(class => class)
    and every class in classes { pool.is_leader(class) }
  claim pool.is_walking(
    classes
      .map(class => use_head(pool.classes, class, nothing, nothing))
      .filter(use => use != nothing),
    pool.users_of(classes),
  )

  heads = classes.map(class => use_head(pool.classes, class, nothing, nothing))
  cursors = heads.filter(use => use != nothing)
  prove every i, head in heads { head == nothing or pool.operands.get(head) == classes[i] }

  prove cursors.all_distinct(cursor => pool.operands.get(cursor) else nothing)
  prove every cursor in cursors {
    cursor < pool.uses.size
      and classes.has(pool.operands[cursor])
      and pool.classes[pool.operands[cursor]].first_use == cursor
  }
}

proof fn walk_goes_on(pool: Pool, cursors: [u32], left: [u32]) {
  require pool.is_valid() and pool.is_walking(cursors, left) and cursors.size > 0
  claim cursors[0] < left.size and left.size == pool.uses.size
  claim left[cursors[0]] == pool.uses[cursors[0]].node
    and left[cursors[0]] < pool.nodes.size <= max_size
  claim pool.is_walking(pool.after_step(cursors), left.with_item_at(cursors[0], nothing))
}

proof fn users_are_counted(pool: Pool, classes: [u32], node: u32) {
  require pool.is_valid() and node < pool.nodes.size
  claim pool.users_of(classes).count_of(node)
    == pool.operand_list(node).count(class => classes.has(class))

  users = pool.users_of(classes)
  start = Int(pool.nodes[node].first_operand)
  end = start + pool.nodes[node].arity
  prove every at, user in users {
    (user == node) == (start <= at < end and classes.has(pool.operands[at]))
  }

  counts_agree(users[start..end], node, pool.operand_list(node), classes)
}

proof fn counts_agree(users: [u32], node: u32, operands: [u32], classes: [u32]) {
  require users.size == operands.size
    and every i, user in users { (user == node) == classes.has(operands[i]) }
  claim users.count_of(node) == operands.count(class => classes.has(class))

  if users.size > 0 {
    counts_agree(users[..users.size - 1], node, operands[..users.size - 1], classes)
  }
}
