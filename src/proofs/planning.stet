// Lemmas about how the plans change as they're filled in.
part of planning

proof fn uses_take_no_room(accounts: [Account], plans: [List<Plan>], extra: Id, place: Id) {
  require are_only_uses(plans)
  claim planned(accounts, plans, extra, place) == 0
}

proof fn one_plan_changes(
  accounts: [Account],
  before: [List<Plan>],
  after: [List<Plan>],
  a: Int,
  p: Int,
) {
  require line_up(accounts, before),
    line_up(accounts, after),
    0 <= a < accounts.size,
    0 <= p < accounts[a].portions.size
  require every b, row in before { b == a or identical(after[b], row) }
  require every q, plan in before[a] { q == p or identical(after[a][q], plan) }
  require has_only_uses(before[a][p])
  claim every extra: Id {
    every place: Id {
      planned(accounts, after, extra, place)
        == planned(accounts, before, extra, place) + Int(
          extra == accounts[a].portions[p].extra
            and sends_to(accounts[a].portions[p], after[a][p], place)
        )
    }
  } by {
    count_differs_at(
      range_list(0, accounts[a].portions.size),
      p,
      q => is_sent(accounts[a].portions, after[a], q, extra, place),
      q => is_sent(accounts[a].portions, before[a], q, extra, place),
    )
    sum_differs_at(
      range_list(0, accounts.size),
      a,
      b => planned_at(accounts, after, b, extra, place),
      b => planned_at(accounts, before, b, extra, place),
    )
  }
}
