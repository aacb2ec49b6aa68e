// Finds a round's misprice, which is a fare that's too low to believe. The bargains and the replay
// find it in the same way, but needn't compare the same suppliers' fares.
import ./fares { Percent, Price }
import ./rounds { Bargain, Reply, Round }

// `price` is one of the compared fares. There are at least two others, and it's below the
// percentage of each of them.
spec fn is_misprice(price: Price, compared: [Price], below_percent: Percent) -> Bool {
  claim if below_percent == 0 { not result }

  compared.size >= 3
    and compared.count(other => price.units * 100 >= other.units * below_percent) == 1
}

// Only the lowest fare is doubted, and only beside two others. Of just two, either could be wrong.
fn find_misprice(compared: [Price], below_percent: Percent) -> Price? {
  claim every price in compared {
    is_misprice(price, compared, below_percent) == (result == price)
  }

  claim if result is some(found) { compared.has(found) }
  claim if below_percent == 0 { result is none }

  [lowest, next, _, ..] = compared.sorted() else return none
  if lowest.units * 100 < next.units * below_percent { lowest } else { none }
}

// Whose fares are compared.
pub type Among = everybody | only(List<Text>)

pub data MispriceCheck { among: Among, below_percent: Percent }

fn Among.has(self, supplier: Str) -> Bool {
  match self {
    :everybody => true
    :only(suppliers) => suppliers.has(supplier)
  }
}

// A retry's fare is compared too, though the page would never get it.
fn MispriceCheck.compared_fares(self, round: Round) -> List<Price> {
  round.replies.filter_map(reply => if @among.has(reply.supplier) { reply.price() } else { none })
}

pub spec fn MispriceCheck.rejects(self, price: Price, round: Round) -> Bool {
  compared = @compared_fares(round)
  compared.has(price) and is_misprice(price, compared, @below_percent)
}

pub fn MispriceCheck.find(self, round: Round) -> Price? {
  find_misprice(@compared_fares(round), @below_percent)
}

// ## Bargains

// The reply's fare is a misprice among all of the round's fares.
spec fn has_misprice_in(round: Round, reply: Reply, below_percent: Percent) -> Bool {
  reply.outcome is :fare(price)
    and is_misprice(price, round.replies.filter_map(each => each.price()), below_percent)
}

// The supplier whose fare is a misprice among all of the round's fares.
pub fn mispriced_by(round: Round, below_percent: Percent) -> Str? {
  claim (result is not none)
    == any reply in round.replies { has_misprice_in(round, reply, below_percent) }
  claim if result is some(supplier) {
    any reply in round.replies {
      reply.supplier == supplier and has_misprice_in(round, reply, below_percent)
    }
  }

  misprice = try MispriceCheck { among: :everybody, below_percent }.find(round)
  (try round.replies.first_where(reply => reply.price() == misprice)).supplier
}

// A round with a misprice has no bargain.
pub fn counted_bargain(round: Round, below_percent: Percent) -> Bargain? {
  claim if any reply in round.replies { has_misprice_in(round, reply, below_percent) } {
    result is none
  } else {
    result == round.bargain
  }

  claim if below_percent == 0 { result == round.bargain }

  if mispriced_by(round, below_percent) is none { round.bargain } else { none }
}
