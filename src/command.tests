test "a move is its letter or its name, in either case" {
  expect parse(each("f", "F", "faster", "  Faster\t")) == :moves([:faster])
  expect parse(each("fast", "é")) == :unknown
}

test "several moves are their letters, in either case, with nothing but spaces between them" {
  expect parse(each("fh", "f h", " F   h\t")) == :moves([:faster, :hold])
  expect parse("ffhlrs") == :moves([:faster, :faster, :hold, :left, :right, :slower])
  expect parse(each("f\th", "fhé", "hq", "f hold", "fh back")) == :unknown
}

test parse {
  "h"         => :moves([:hold])
  "l"         => :moves([:left])
  "r"         => :moves([:right])
  "s"         => :moves([:slower])
  "slower"    => :moves([:slower])
  " "         => :blank
  "again"     => :again
  "back"      => :back
  " BACK "    => :back
  "Back  12 " => :back_to(12)
  "back x"    => :back_to(none)
  "back -1"   => :back_to(none)
  "back 1 2"  => :back_to(none)
  " Hint "    => :hint
  "back5"     => :unknown
  "help"      => :help
  "?"         => :help
  "quit"      => :quit
  "q"         => :quit
}
