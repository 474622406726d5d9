"""Writes a script to time the game on.

    python3 bench/load.py PROGRAM KIND GAMES > script
    time PROGRAM --seed 1 < script > /dev/null

The kinds blocks, rectangles and scattered play 200 turns with nine tokens, and differ in where each
token's four squares lie. In roaming, the tokens go anywhere and the list of boards changes on every
turn, and small is a long game with few boards. PROGRAM plays along, so that a move which would
leave too many or too few boards can be left out.
"""
import random
import re
import subprocess
import sys

program, kind, games = sys.argv[1], sys.argv[2], int(sys.argv[3])
rng = random.Random(kind)
player = subprocess.Popen([program], stdin=subprocess.PIPE, stdout=subprocess.PIPE,
                          stderr=subprocess.STDOUT, text=True)


def ask(line):
    """Returns the program's answer, which is known to be over when the list of puzzles begins."""
    print(line, "puzzles", sep="\n", file=player.stdin, flush=True)
    answer = ""
    while not (got := player.stdout.readline()).startswith("1. "):
        answer += got
    return answer


def play(line, fewest=1, most=300_000):
    """Adds the move to the script if it leaves this many boards. One that overflows is added too."""
    count = re.search(r"([\d,]+) boards?, scale", ask(line))
    if count and not fewest <= int(count[1].replace(",", "")) <= most:
        ask("undo")
        return False
    print(line)
    return True


def names(squares):
    return " ".join("abcdefgh"[square % 8] + str(square // 8 + 1) for square in squares)


def choose_rooms():
    if kind == "blocks":
        corners = rng.sample([16 * row + 2 * column for row in range(4) for column in range(4)], 9)
        return [[at, at + 1, at + 8, at + 9] for at in corners]
    rooms, used = [], set()
    while len(rooms) < 9:
        rows, columns = rng.sample(range(8), 2), rng.sample(range(8), 2)
        room = [8 * row + column for row in rows for column in columns]
        if kind == "scattered":
            room = rng.sample(range(64), 4)
        if used.isdisjoint(room):
            rooms.append(room)
            used.update(room)
    return rooms


def any_move(squares, others):
    verb, count = rng.choices([("split", 4), ("swap", 2), ("sign", 1)], [44, 30, 26])[0]
    chosen = rng.sample(squares, count)
    condition = rng.choice([square for square in others if square not in chosen])
    return f"{verb} {names(chosen)}" + (f" if {names([condition])}" if rng.random() < 0.5 else "")


def rooms_game():
    rooms = choose_rooms()
    play(f"free {names(room[0] for room in rooms)}")
    play(f"goal {names(room[3] for room in rooms[:2])} not {names([rooms[2][1]])}")
    for room in rooms:
        play(f"split {names(room)}")
    for turn in range(1, 201):
        one, other = rng.sample(rooms, 2)
        if rng.random() < 0.1:
            count = rng.choice([1, 2])
            between = names(rng.sample(one, count) + rng.sample(other, count))
            print(rng.choice([f"look {names([rng.choice(one)])}",
                              f"{'swap' if count == 1 else 'split'} {between}"]))
            print("undo")
        else:
            while not play(any_move(one, other), fewest=100_000):
                one, other = rng.sample(rooms, 2)
        if turn % 50 == 0:
            print(f"why {names(rng.choice(room) for room in rooms)}")
    print("boards")


def roaming_game(tokens, squares, turns):
    start = rng.sample(squares, tokens)
    play(f"free {names(start)}")
    play(f"goal {names(start[:1])}")
    for _ in range(turns):
        play(any_move(squares, squares))
    print(f"why {names(start)}\nboards")


for _ in range(games):
    if kind == "roaming":
        roaming_game(8, list(range(64)), 400)
    elif kind == "small":
        roaming_game(2, [0, 1, 2, 8, 9, 10], 3000)
    else:
        rooms_game()
player.stdin.close()
player.wait()
