// The lemma that shows that loads add up the same in the order of the queue or of the schedule.
part of review

proof fn totals_ignore_order(order: [Size], listed: [Outcome], queued: [Outcome]) {
  require is_permutation(order, range_list(0, listed.size))
  require order.size == listed.size and queued.size == listed.size
  require every place, position in order {
    position < listed.size and identical(listed[position], queued[place])
  }

  claim every id: Text {
    drawn_count(listed, id) == drawn_count(queued, id)
      and drawn_area(listed, id) == drawn_area(queued, id)
  }

  permutation_map(
    order,
    range_list(0, listed.size),
    position => listed.get(position) else listed[0],
  )
  prove is_permutation(queued, listed)
}
