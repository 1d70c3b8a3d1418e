// How the method's rounded numbers compare with the true kinship.
part proofs/unrounded

import ./definition { room, scale, true_kinship }
import ./fraction { one }
import ./halving { halves_evenly }
import ./method {
  Rounding, descends, half, handed, kinship, per_role, share, traced, variance, variance_from,
  weighed,
}
import ./pedigree { Pedigree }

// A trace that rounds up is never below the true kinship.
pub proof fn rounding_up_is_a_bound(pedigree: Pedigree, source: Int, target: Int) {
  claim true_kinship(pedigree, source, target)
    <= kinship(pedigree, source, target, :up) * scale(pedigree)

  unrounded_is_not_too_low(pedigree, source, target)
  traced_brackets(pedigree, source, target)
}
