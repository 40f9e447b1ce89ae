import ./sketch { at }

test "cells are named by a letter across and a number down" {
  expect Cell { column: 0, row: 0 }.name() == "A1"
  expect Cell { column: 2, row: 6 }.name() == "C7"
  expect Cell { column: 11, row: 11 }.name() == "L12"
}

test "a step doesn't wrap around the edge" {
  expect at("L1").step(1, 0) is none
  expect at("L1").step(0, -1) is none
  expect at("L1").step(-1, 1) == at("K2")
}
