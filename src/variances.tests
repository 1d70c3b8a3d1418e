import ./pedigree { animal_at }
import ./sample_flocks { Recorded, pedigree_of }

test "a founder has the largest variance, and so does a maternal line with no known sires" {
  book = List.filled_by(40, entry => Recorded { dam: if entry > 0 { entry - 1 } else { none } })
  pedigree = pedigree_of(book)
  ancestry = Ancestry.new(pedigree, [animal_at(39)])
  var variances = Variances.new()
  variances.grow_to(pedigree, ancestry, ancestry.members.size, _ => 0)
  expect variances.by_step[1..] == [one / 2] + List.filled(39, one / 8 * 3)
  expect variances.by_member[1] == one / 2
}
