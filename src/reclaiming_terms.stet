// What a chain may do while the requests reclaim their tagged trees.
//
// What matters here is how many tags stay on. So each of a request's trees counts as one, whatever
// its losses, and a request only moves among the trees that it had. A contract keeps its survivors,
// and as good a choice as it was reserved.
import ./allowance { any_choice }
import ./chains { Terms }
import ./draft { Draft }
import ./farm { Trees }
import ./growth { Survival, certain }
import ./ledger { Ledger, Tag }

pub type ReclaimingTerms {
  // For each contract, the cover that it was reserved up to each of its choices.
  reserved: List<List<Int>>,
  // Whether a request may be moved to a worse choice, so that another gets a tree back.
  moves_requests_down: Bool = true,
}

// A draft in which a request's options are the tags that it had, and it may give any of their
// trees.
pub fn new_draft(ledger: Ledger) -> Draft {
  Draft.indexed_by(
    ledger,
    tag => if ledger.is_contract(tag.order) { tag.survival > 0 } else { tag.kept > 0 },
    has_trees_to_give,
  )
}

fn has_trees_to_give(ledger: Ledger, tag: Tag) -> Bool { trees_to_give(ledger, tag) > 0 }

fn trees_to_give(ledger: Ledger, tag: Tag) -> Trees {
  if ledger.is_contract(tag.order) { tag.movable() } else { tag.trees }
}

// The draft's contracts have to be as they were reserved.
pub fn ReclaimingTerms.new(draft: Draft) -> ReclaimingTerms {
  contracts = draft.ledger.farm.contracts
  reserved = List.filled_by(contracts.size, order => {
    List.filled_by(contracts[order].accepts.size, choice => cover_up_to(draft, order, choice))
  })

  ReclaimingTerms { reserved }
}

pub fn ReclaimingTerms.without_moving_requests_down(self) -> ReclaimingTerms {
  ReclaimingTerms { ..self, moves_requests_down: false }
}

fn cover_up_to(draft: Draft, order: Size, choice: Size) -> Int {
  draft.options[order].sum(at => {
    tag = draft.tag(at)
    if tag.choice <= choice { tag.trees * tag.survival } else { 0 }
  })
}

pub ReclaimingTerms is Terms {
  fn worth(self, ledger: Ledger, tag: Tag) -> Survival {
    if ledger.is_contract(tag.order) { tag.survival } else { certain }
  }

  fn slack(self, ledger: Ledger, held: Tag) -> Int {
    if ledger.is_contract(held.order) { ledger.spare_fraction(held) } else { 0 }
  }

  fn is_open(self, _tag: Tag) -> Bool { true }

  fn room(self, ledger: Ledger, tag: Tag) -> Int {
    if ledger.is_contract(tag.order) { Int.max_value() } else { tag.owed() }
  }

  fn available(self, ledger: Ledger, held: Tag) -> Trees { trees_to_give(ledger, held) }

  fn free(self, edit draft: Draft, at: Size, trees: Int) {
    if draft.ledger.is_contract(draft.tag(at).order) {
      draft.release(at, trees)
    } else {
      draft.give_way(at, trees)
    }
  }

  fn last_choice_instead(self, draft: Draft, held: Tag, trees: Int, is_first_move: Bool) -> Size {
    if not draft.ledger.is_contract(held.order) {
      return if @moves_requests_down { any_choice } else { held.choice }
    }

    // Like its slack, what a contract has gained may only be spent once in a chain.
    var choice = held.choice
    while is_first_move
        and choice + 1 < @reserved[held.order].size
        and @replaceable(draft, held, choice + 1) >= trees {
      choice += 1
    }

    choice
  }

  // One request's chain can give a contract a better choice than it was reserved, and that mustn't
  // stand in the way of the next. So a contract may go back to a worse choice by what it has
  // gained.
  fn replaceable(self, draft: Draft, held: Tag, choice: Size) -> Int {
    var trees: Int = held.trees
    if not draft.ledger.is_contract(held.order) { return trees }
    for better in held.choice..choice {
      gained = cover_up_to(draft, held.order, better) - @reserved[held.order][better]
      trees = min(trees, gained / held.survival)
    }

    trees
  }
}
