import ./sketch { at, drawn_floor, names }

fn town_of(drawings: [Str], landmark: Str = "L12") -> Town? {
  Town.of(drawings.map(drawing => drawn_floor(drawing)), [
    Landmark { kind: :well, cell: at(landmark) },
  ])
}

test "a fair town has one true patch, and a false one for each floor" {
  town = town_of(["oo...o.o", "oo.o...o", "oo.o.o.."]) else panic("it was refused")
  expect names(town.true_patch) == "A1 B1"
  expect town.false_patches.map(found => found.map(patch => names(patch)))
    == [["D1"], ["F1"], ["H1"]]
}

test "a town with no way through is refused" {
  expect town_of([".....o.o", "oo.o...o", "oo.o.o.."]) is none
}

test "a town with two ways through is refused, even if they meet at a corner" {
  expect town_of(["oo...o.o.o", "oo.o...o.o", "oo.o.o...o"]) is none
  expect town_of(["oo...o.o\n..o", "oo.o...o\n..o", "oo.o.o..\n..o"]) is none
}

test "a town with a floor that doesn't matter is refused" {
  expect town_of(["oo...o.o", "oo.o...o", "oo.o.o..", "oo.o.o.o"]) is none
}

test "a wider edge on the true patch isn't a false patch" {
  expect town_of(["oo...o.o", "ooo....o", "ooo..o.."]) is none
}

test "a way through that meets only a street on some floor is refused" {
  expect town_of(["oo...o.o", "o+.o...o", "oo.o.o.."]) is none
}

test "a landmark in open space is refused" {
  expect town_of(["oo...o.o", "oo.o...o", "oo.o.o.."], landmark: "H1") is none
}

test "two floors are too few" { expect town_of(["o.o..", "o...o"]) is none }

test "more false patches show as more floors are left out" {
  town = town_of(["oo...o.o", "oo.o...o", "oo.o.o.."]) else panic("it was refused")
  expect town.false_patches_on([0, 1, 2]).is_empty()
  expect town.false_patches_on([0, 2]).map(patch => names(patch)) == ["F1"]
  expect town.false_patches_on([2]).map(patch => names(patch)) == ["D1", "F1"]
}
