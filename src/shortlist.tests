// There are few values, so that ties are common, with each other and with the limit.
type Small = Int where 0 <= it <= 5

test "it's the start of a stable sort of what's within the limit" (
  kinships: List<Small>,
  limit: Small,
  extra: Small,
) {
  offers = List.filled_by(kinships.size, ram => Mating { ram, kinship: u64(kinships[ram]) })
  var shortlist = Shortlist.new(u64(limit), 1 + extra)
  for offered in offers { shortlist.offer(offered) }

  allowed = offers.filter(mating => mating.kinship <= u64(limit))
  expect shortlist.matings == allowed.sorted_by(mating => mating.kinship).first_items(1 + extra)
}
