// Steps in the proofs of guarantees.stet and progress.stet. None is a promise to users by itself.
part of guarantees

// Whether an honest party has signed this deal, or the arbiter has completed it.
spec fn is_exposed(world: World, honest: Side, deal: Deal) -> Bool {
  is_own(world, deal.exchange)
    and (can_show(world, honest, :signature(honest, deal))
      or world.arbiter.rulings.get(deal.exchange) == :completion(deal))
}

// Every contract rests on an honest party's own signature, or on the arbiter's completion.
proof fn lemma_contract_needs_exposure(world: World, honest: Side, holder: Side, deal: Deal) {
  require has_contract(world, holder, deal)

  claim if is_honest(world, honest) { is_exposed(world, honest, deal) }
}

// Neither of those exists for any deal but the one that the party is in, and has promised.
proof fn lemma_only_current_deal_is_exposed(world: World, honest: Side, deal: Deal) {
  claim if player(world, honest) is :honest(party) and is_exposed(world, honest, deal) {
    party.deal == deal and party.evidence.has(:promise(honest, deal))
  }

  :honest(party) = player(world, honest) else return
  if not is_exposed(world, honest, deal) { return }
  ruling = world.arbiter.rulings.get(deal.exchange)
  prove if party.evidence.has(:cancellation(deal.exchange)) {
    ruling == :cancellation(deal.exchange)
  }

  if ruling == :completion(deal) {
    prove world.is_grounded(:completion(deal))
    prove party.evidence.has(:promise(honest, deal))
    prove is_about(:promise(honest, deal), party.deal)
    prove deal.exchange == party.deal.exchange
  } else {
    prove is_about(:signature(honest, deal), party.deal)
    prove if ruling == :cancellation(deal.exchange) {
      world.is_grounded(:cancellation(deal.exchange))
    }

    prove deal.exchange == party.deal.exchange
  }

  prove party.deal == deal
}

proof fn lemma_later_still(first: World, second: World, third: World, honest: Side) {
  require is_later(second, first, honest) and is_later(third, second, honest)

  claim is_later(third, first, honest)
}

// A party stays in an exchange that it has promised in until that's settled, which is for good.
proof fn lemma_keeps_its_standing(earlier: World, world: World, honest: Side, deal: Deal) {
  require is_later(world, earlier, honest)

  claim if has_promised(earlier, honest, deal) {
    has_promised(world, honest, deal)
      and player(world, honest) is :honest(party)
      and (party.deal == deal or is_settled(world, honest, deal))
  }

  claim if is_honest(earlier, honest) and is_settled(earlier, honest, deal) {
    is_settled(world, honest, deal)
  }
}

// A responder is never ahead of an honest initiator, or bound in an exchange that was canceled.
proof fn lemma_responder_is_free(world: World) {
  claim if player(world, :initiator) is :honest(alice)
      and player(world, :responder) is :honest(bob) {
    bob.deal.exchange <= alice.deal.exchange
      and if world.arbiter.rulings.get(alice.deal.exchange) == :cancellation(alice.deal.exchange) {
        bob.stage() != :bound
      }
  }

  :honest(alice) = player(world, :initiator) else return
  :honest(bob) = player(world, :responder) else return
  prove if bob.deal.exchange > 1 {
    bob.evidence.has(:promise(:initiator, bob.deal))
      and alice.evidence.has(:promise(:initiator, bob.deal))
  }

  if bob.stage() == :bound {
    lemma_contract_needs_exposure(world, :initiator, :responder, bob.deal)
    lemma_only_current_deal_is_exposed(world, :initiator, bob.deal)
  }
}
