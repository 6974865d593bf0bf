import ./walking { bump_ripple }
import ./water { rim }

test "the printed rules give the numbers that the game uses" {
  move = each(Move.all)
  sign = if move.ripple > 0 { "+" } else { "" }
  expect rules.contains("{move.key()} {move.name} {sign}{move.ripple}")
  expect rules.contains("the ripple is +{bump_ripple} instead")
  expect rules.contains("Past +{rim} or -{rim} the glass spills")
}

test "the printed rules say that a spill on arrival has to be refilled" {
  expect rules.contains("If it spills as you arrive, you have to refill it before it counts.")
}

test "the printed rules explain a line of moves, and where it stops" {
  expect rules.replace("\n", " ").contains(
    each("several moves on one line", "verdict, an impossible move", "its first that would spill")
  )
}

test "the printed rules explain back and hint, and give the limit on advice" {
  expect rules.contains(each("Type back ", " back 5 ", "Type hint ", "by turn {last_turn}."))
}
