# The board's sixteen 2 by 2 blocks, for the scripts here. Each function takes a number or a range
# of them, as in 1,11.
blocks() {
  printf '%s\n' 'a1 b2' 'c1 d2' 'e1 f2' 'g1 h2' 'a3 b4' 'c3 d4' 'e3 f4' 'g3 h4' \
    'a5 b6' 'c5 d6' 'e5 f6' 'g5 h6' 'a7 b8' 'c7 d8' 'e7 f8' 'g7 h8' | sed -n "$1p"
}

# Their bottom left corners, on one line.
corners() { blocks "$1" | cut -c 1-2 | paste -s -d ' ' -; }

# A split of each, on a line of its own.
spread() { blocks "$1" | sed 's/^/split /'; }
