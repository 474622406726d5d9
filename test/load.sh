#!/bin/sh
# Plays 200 turns at about a quarter of a million boards, with the tokens' squares side by side and
# then scattered. The sums are of what the plain version printed, before the program was tuned, but
# with the boards that turn 125 cancels on a line of their own.
set -eu

# Square k of room r is at 4r + k in the list of squares.
game() {
  awk -v squares="$1" '
    function below(n) { seed = (seed * 75 + 74) % 65537; return seed % n }
    function square(room, k) { return " " names[4 * (room % 9) + k % 4 + 1] }
    function all(room) { return square(room, 0) square(room, 1) square(room, 2) square(room, 3) }
    function board(  room, text) { for (room = 0; room < 9; room++) text = text square(room, below(4)); return text }
    BEGIN {
      split(squares, names, " ")
      print "free" board()
      print "goal" square(0, 1) square(5, 2) " not" square(8, 0)
      for (r = 0; r < 9; r++) print "split" all(r)
      for (turn = 1; turn <= 200; turn++) {
        r = below(9); k = below(4); other = r + 1 + below(8); choice = below(20)
        condition = below(3) ? " if" square(other, below(4)) : ""
        if (choice == 0) print "look" square(r, k) "\nundo"
        else if (choice == 1) print "split" square(r, 0) square(r, 1) square(other, 2) square(other, 3) "\nundo"
        else if (choice < 11) print "split" all(r) condition
        else if (choice < 16) print "swap" square(r, k) square(r, k + 1 + below(3)) condition
        else print "sign" square(r, k) condition
        if (turn % 25 == 0) print "why" board()
      }
      print "boards"
    }' > script
  "$PROGRAM" --seed 1 < script > out
  cksum < out
}

side_by_side='a1 b1 a2 b2 c1 d1 c2 d2 e1 f1 e2 f2 a3 b3 a4 b4 e3 f3 e4 f4 c5 d5 c6 d6 g5 h5 g6 h6
  a7 b7 a8 b8 g7 h7 g8 h8'
scattered='a1 c3 f6 h8 b1 g2 d5 a7 c1 e4 b6 f8 h1 a2 g5 c7 d2 b3 h4 e7 e1 f3 a5 d8 f2 c4 e5 g7
  g1 d3 c6 b8 b2 h3 a4 h6'

[ "$(game "$(echo $side_by_side)")" = '3366411627 18153789' ]
[ "$(game "$(echo $scattered)")" = '2648984315 18154717' ]
