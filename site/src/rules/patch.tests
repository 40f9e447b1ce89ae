import ./sketch { at, drawn, names }

test "cells that meet only at a corner are in different patches" {
  area = drawn("oo.\n..o\n..o")
  expect patches(area).map(patch => names(patch)) == ["A1 B1", "C2 C3"]
}

test "a patch is followed around bends" {
  area = drawn("o.o.o\no.o..\nooo..")
  expect patches(area).map(patch => names(patch)) == ["A1 C1 A2 C2 A3 B3 C3", "E1"]
}

test "the end of one row doesn't touch the start of the next" {
  expect patches([at("L1"), at("A2")]).size == 2
}

test "an empty area has no patches" { expect patches([]).is_empty() }

test "each cell of an area is in exactly one patch" (area: List<Cell>) {
  found = patches(area)
  expect area.all(cell => found.sum(patch => patch.count(other => other == cell)) == 1)
}
