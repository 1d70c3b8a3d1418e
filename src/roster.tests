import ./reading { read_flock }

test "only rams marked available are offered, the best recorded first and then by id" {
  flock = read_flock(
    "id,sire,dam,sex,available\nc,,,M,yes\nb,,,M,yes\nz,a,e,M,yes\na,,,M,\nd,,,M,no\ne,,,F,yes\n"
  )
  expect available_rams(flock, Gaps.new(flock.pedigree, 3)).map(ram => flock.id(ram))
    == ["z", "b", "c"]
}
