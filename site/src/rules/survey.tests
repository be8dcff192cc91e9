// course.tests and rival.tests pin the survey's answers, by the holes and the round that they give.
import ./ball { teed_up }
import ./samples { lone_rock }

expect longest_run([]) == (0, 0)
expect longest_run([true, false, true, true, false, true, true]) == (2, 2)

test "without dust there's no shot, since no forward kick brings an orbit down to the cup" {
  expect not has_shot(lone_rock(), teed_up(lone_rock(), 0))
  expect play_out(lone_rock(), 9) is none
}
