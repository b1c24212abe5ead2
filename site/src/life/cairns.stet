// Building a cairn, and taking the newest one back.
part of lagoon

pub fn Lagoon.build_cairn(edit self) -> Shelter { @habitat.build_cairn(@diver.foot()) }

// Returns the cairn that's gone. One that's a fish's home has to stay, since a fish moves only by
// its own choice.
pub fn Lagoon.take_back_cairn(edit self) -> Shelter {
  spec before = old self
  spec newest = before.habitat.shelters.size - 1

  // Only the newest cairn goes, and it does whenever there is one and no fish lives there.
  claim succeeds == (newest >= 5 and (every mind in before.society.minds { mind.home != newest }))
  claim if fails { identical(self, old self) }
  claim if succeeds {
    identical(result, before.habitat.shelters[newest])
      and identical(@habitat.shelters[..], before.habitat.shelters[..newest])
  }

  // No fish loses its home, no other shelter loses any coral, and the cairn's goes to the water.
  claim every fish in 0..fish_count { @society.minds[fish].home == before.society.minds[fish].home }
  claim every id in 0..newest {
    @habitat.ledger.corals[id] == before.habitat.ledger.corals[id]
  }

  claim if succeeds {
    @habitat.ledger.water == before.habitat.ledger.water + before.habitat.ledger.corals[newest]
  }

  // The torch comes back just if it hung there, and its switch is left alone.
  claim if succeeds {
    @torch_hung_on == (if before.torch_hung_on == result.id { none } else { before.torch_hung_on })
  }

  claim identical(@diver, before.diver)

  cairn = @habitat.newest_cairn() else fail Refusal.no_cairn
  residents = @society.residents[cairn.id]
  if residents > 0 { fail Refusal.inhabited(cairn.name, residents) }

  if @torch_hung_on == cairn.id { @torch_hung_on = none }

  // The barracuda picks its school at first light, and those fish may have moved out since.
  if @barracuda.haunt == cairn.id { @barracuda.haunt = none }
  @society.forget(cairn.id)
  @habitat.remove_newest_cairn()
  cairn
}
