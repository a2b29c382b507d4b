import ./masks { Deal }

pub fn deal_of(ranks: [Int]) -> Deal { Deal.from_ranks(ranks) else panic("that isn't a deal") }
