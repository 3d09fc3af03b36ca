// One worker's part of the budget, and the arithmetic of evening those parts out. budget.stet
// explains credit and room, and decides when to share them.

// What a worker may use. It gets some back when its steps become final or are undone.
pub data Allowance {
  credit: Int = 0,  // How far it may raise the number of messages that a sequential run would have.
  room: Int = 0,    // How many messages it may send.
}

// Evens out the credit, apart from debts, and cuts each worker's room to its share of what's
// `free`.
pub fn share_out(edit allowances: [Allowance], leader: Int, free: Size) {
  require 0 <= leader < allowances.size

  // No credit is made or lost, and the workers can't send more than there's room for.
  claim allowances.sum(each => each.credit) == (old allowances).sum(each => each.credit)
  claim allowances.sum(each => each.room) <= free
  claim every i, each in allowances {
    each.room == min((old allowances)[i].room, free / allowances.size)
  }

  // Nobody is put into debt.
  claim every i, each in allowances { each.credit >= min((old allowances)[i].credit, 0) }

  (credit, count) = (allowances.sum(each => max(each.credit, 0)), allowances.size)
  (fair_credit, fair_room) = (credit / count, free / count)
  for i in 0..count {
    invariant identical(allowances[i..], (old allowances)[i..])
    invariant allowances[..i].sum(each => each.credit)
      == (old allowances)[..i].sum(each => each.credit)
        - (old allowances)[..i].sum(each => max(each.credit, 0))
        + i * fair_credit
    invariant allowances[..i].sum(each => each.room) <= i * fair_room

    edit allowance = allowances[i]
    allowance.credit = min(allowance.credit, 0) + fair_credit
    allowance.room = min(allowance.room, fair_room)
  }

  allowances[leader].credit += credit % count
}
