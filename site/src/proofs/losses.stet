// Why the size of the shut-out list is the number of requests that lose out.
part of impact

proof fn counts_each_loss_once(plan: Plan, id: Int, span: Span, listed: [Int]) {
  require listed.all_distinct(other => other)
  require every other: Int { listed.has(other) == loses_out(plan, id, span, other) }
  claim listed.size == loss_count(plan, id, span)

  // Two lists that have the same ids, and no repeats, are the same size.
  losers = plan.requests.keys().filter(other => loses_out(plan, id, span, other))
  pigeonhole(listed, other => other, losers)
  pigeonhole(losers, other => other, listed)
}
