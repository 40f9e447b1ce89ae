import ./sketch { at, drawn_floor }

fn small_town() -> Town {
  floors = ["oo....o.o", "ooo.+...o", "ooo.o.o..\no"].map(drawing => drawn_floor(drawing))
  Town.of(floors, []) else panic("it was refused")
}

test "a shaft anywhere in the true patch is clear" {
  expect outcome(small_town(), at(each("A1", "B1"))) == :clear
}

test "a shaft in a false patch names the floor that was forgotten" {
  expect outcome(small_town(), at("E1")) == :fooled(0)
  expect outcome(small_town(), at("G1")) == :fooled(1)
  expect outcome(small_town(), at("I1")) == :fooled(2)
}

test "a shaft that clips one wall beside the true patch is close" {
  expect outcome(small_town(), at("C1")) == :close(0)
}

test "a shaft that meets rock more than once is lost" {
  expect outcome(small_town(), at("A2")) == :lost
  expect rock_levels(small_town(), at("A2")) == [0, 1]
  expect rock_levels(small_town(), at("L12")) == [0, 1, 2]
}
