// The lemma that shows that loads add up the same in the order of the queue or of the schedule.
part of review

proof fn totals_ignore_order(order: [Size], listed: [Outcome], in_turn: [Outcome]) {
  require is_permutation(order, range_list(0, listed.size))
  require order.size == listed.size and in_turn.size == listed.size
  require every turn, position in order {
    position < listed.size and identical(listed[position], in_turn[turn])
  }

  claim every id: Text {
    drawn_count(listed, id) == drawn_count(in_turn, id)
      and drawn_area(listed, id) == drawn_area(in_turn, id)
  }

  permutation_map(
    order,
    range_list(0, listed.size),
    position => listed.get(position) else listed[0],
  )
  prove is_permutation(in_turn, listed)
}
