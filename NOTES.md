# Notes

## Open questions about the spec
- **What makes a ram available, and does "every ewe" include dead ones?** The pedigree has an
  `available` column. A ram is offered only if it says yes, and a ewe is listed unless it says no. So
  a blank never offers a ram that's gone, and never drops a ewe.
- **How far back must ancestry be known?** Every pedigree ends somewhere, so flagging every gap would
  flag every animal. A gap is flagged within three generations, and the user can ask for more.
- **Should a ram with missing ancestry be suggested?** An unknown parent counts as unrelated, so he
  may look like a better match than he is. He's ranked by the kinship on record, and flagged.
- **Is there a usual limit?** The spec says that it's chosen, so there's no default.

## Rules that must always hold
1. The kinship and inbreeding that I'm shown are what the pedigree implies, and a lamb's inbreeding
   is the kinship that was shown for its parents.
2. Two animals have the same kinship whichever I name first.
3. I get the same numbers, to the last bit, on any number of threads.
4. A pedigree in which an animal is its own ancestor is rejected, and I'm shown the chain.
5. I'm never offered a mating above my limit, or a ram that isn't available.
6. Every ewe gets her least related rams, or I'm told that she has none within the limit.
7. I'm told when a number rests on missing ancestry.
