import ./helpers { changed }
import ./levels { levels }

test "a name has 1 to 30 characters, of any kind" {
  expect Name.of(each("x", " Zoë's #1 & <b>100% ", "🧸".repeat(30))) is not none
  expect Name.of(each("", "   ", "x".repeat(31))) is none
}

test "a design can be played only if it can be built and has a par" {
  start = levels[1].start
  level = Playable(Design(Blueprint.of(start), :boat)).level
  expect (level.name, level.toy, level.par) == ("My room", :boat, 2) and level.start == start
  expect Playable(Design(Blueprint.empty(7), :boat)) fails :draft(:no_shelf)
  expect Playable(Design(Blueprint.empty(5), :boat)) fails :flawed(:wrong_size)
}

test "rooms are the same if their layout, name and toy are, whatever the order of placing" {
  design = Design(Blueprint.of(levels[1].start), :duck)
  put_back = changed(levels[1].start, "out F4, cupboard F4")
  expect Blueprint.of(put_back) != design.layout
  expect design.is_same_as(Design(Blueprint.of(put_back), :duck))
  expect not design.is_same_as(Design(Blueprint.of(changed(put_back, "out F4")), :duck))
  expect not design.is_same_as(Design { ..design, toy: :boat })
  expect not design.is_same_as(Design { ..design, name: "Mine" })
}
