// What it takes to show that the merged plan lists the ewes in order.
part of plan

spec fn are_for(placings: [Placing], ewes: [Entry]) -> Bool {
  placings.size == ewes.size and every at, each in placings { each.ewe == ewes[at] }
}

proof fn filter_keeps_position(ewes: [Entry], at: Size, is_kept: fn(Entry) -> Bool) {
  require at < ewes.size
  claim if is_kept(ewes[at]) {
    ewes.filter(is_kept).get(ewes[..at].filter(is_kept).size) == ewes[at]
  }
}
