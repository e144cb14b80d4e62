import ./samples { fraction }

fn Split.shown(self) -> Text {
  shares =
    @units.keys().sorted().map(owner => "{owner} {@share_of(owner) else panic("it's listed")}")
  shares.join(", ")
}

fn thirds() -> Split {
  Split().adding("ann", fraction("1/3")).adding("bo", fraction("2/3"))
}

test "a split is whole only if its shares add up to exactly one" {
  expect thirds().is_whole()
  expect not Split().is_whole()
  expect not thirds().adding("cy", fraction("1/1000000000000000000000000")).is_whole()
  expect not Split().adding("ann", fraction("1/3")).adding("bo", fraction("666/1000")).is_whole()
}

test "a seller passes a portion of their own part" {
  expect thirds().passing("bo", "cy", fraction("1/7")).shown() == "ann 1/3, bo 4/7, cy 2/21"
  expect thirds().passing("bo", "ann", fraction("1/4")).shown() == "ann 1/2, bo 1/2"
  expect thirds().passing("cy", "ann", fraction("1/2")) == thirds()
}

test "a seller who passes everything is no longer listed, and the denominator shrinks" {
  split = thirds().passing("bo", "ann", fraction("1"))
  expect split.shown() == "ann 1/1" and "{split.denominator}" == "1"
}
