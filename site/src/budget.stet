// What a guest can spare. This is the one rule for affording a naming or a whisper.

pub data Budget {
  // What the guest holds, but for anything won in this dance, which depends on their own mask.
  purse: Int,
  // What they must keep, so as to match the highest stake in every wager that may still come.
  reserve: Int,
}

pub fn Budget.can_spare(self, cost: Int) -> Bool {
  claim result == (@purse - cost >= @reserve)

  cost <= @purse - @reserve
}
