const near_the_top = Rope { height: 32, swing: 10, pace: :quick }

test "near the top, a pull on the beat widens the swing and one off the beat calms it" {
  expect near_the_top.after_mark(:haul) == Rope { ..near_the_top, height: 33, swing: 16 }
  expect near_the_top.after_mark(:heave) == Rope { ..near_the_top, height: 34, swing: 28 }
  expect near_the_top.after_tick().after_mark(:haul).width() == 4
}

test "a pull that's too strong for the swing starts it the other way" {
  rope = near_the_top.after_tick().after_mark(:heave)
  expect rope.swing == -8
  expect rope.matches_a_pull()
}

test "a slip gives back a cubit and eases the swing" {
  expect near_the_top.after_mark(:slip) == Rope { ..near_the_top, height: 31, swing: 4 }
  expect Rope { ..near_the_top, swing: -2 }.after_mark(:slip).swing == 0
  expect Rope { height: 1, swing: 9 }.after_mark(:slip) == Rope {}
  expect Rope {}.after_mark(:slip) == Rope {}
}

test "a hold changes nothing" (rope: Rope) {
  expect rope.after_mark(each(Mark.hold, :half_hold)) == rope
}

test "a swing finishes at its own pace, and the next takes the pace of its height" {
  rope = Rope { height: 31, pace: :brisk, phase: 2 }.after_tick()
  expect rope.pace == :brisk
  expect rope.after_tick() == Rope { height: 31, pace: :quick, phase: 0 }
}
