#!/usr/bin/env python3
"""Types random moves of every kind, and undos, into the built program, $PROGRAM, and reads each reply.

A plain model, written from README.md and NOTES.md, says what the trees should be after each move.
The signs in each drawing have to explain the fossils, and the list of changes has to agree with them.
"""
import collections
import os
import random
import re
import subprocess

seen = collections.Counter()


# A limb is a fossil's letter or a frozenset of two limbs, so the model's trees have no order.
def is_fossil(limb):
    return isinstance(limb, str)


def oldest_first(limbs):
    return sorted(limbs, key=lambda limb: min(fossils(limb)))


def limbs_of(limb):
    """Every limb of a tree, down the page."""
    if is_fossil(limb):
        return [limb]
    upper, lower = oldest_first(limb)
    return limbs_of(upper) + [limb] + limbs_of(lower)


def fossils(limb):
    return [part for part in limbs_of(limb) if is_fossil(part)]


def names_of(bench):
    """What to type for each limb, down the page."""
    limbs = [limb for tree in oldest_first(bench) for limb in limbs_of(tree)]
    forks = [limb for limb in limbs if not is_fossil(limb)]
    return {limb: limb if is_fossil(limb) else str(forks.index(limb) + 1) for limb in limbs}


def rebuilt(tree, limb, target=None):
    """Takes the limb out of the tree, and puts it beside whatever is then left of the target."""
    if tree == limb:
        return None
    rest = tree
    if not is_fossil(tree):
        sides = [side for side in (rebuilt(side, limb, target) for side in tree) if side]
        rest = frozenset(sides) if len(sides) == 2 else sides[0]
    return frozenset([rest, limb]) if tree == target else rest


def rooted(tree, limb):
    """Takes the tree as a mobile, a set of strings between its limbs, and hangs it from one string."""
    strings = {frozenset([fork, side]) for fork in limbs_of(tree) if fork != tree and not is_fossil(fork) for side in fork}
    strings.add(tree)  # The first fork goes, and its two sides are tied together.

    def hanging(knot, above):
        below = [end for string in strings if knot in string for end in string - {knot, above}]
        return frozenset(hanging(end, knot) for end in below) if below else knot

    [parent] = [fork for fork in limbs_of(tree) if not is_fossil(fork) and limb in fork]
    return frozenset([limb, hanging(parent, limb)])


def after_move(bench, verb, x, y):
    """Returns the new bench, or a part of the refusal."""
    if verb == "join":
        both = frozenset(tree for tree in bench if x in limbs_of(tree) or y in limbs_of(tree))
        return bench - both | {both} if len(both) == 2 else "in the same tree already"
    if verb == "cut":
        return "isn't attached" if x in bench else {rebuilt(tree, x) for tree in bench} | {x}
    if verb == "root":
        [tree] = [tree for tree in bench if x in limbs_of(tree)]
        if x == tree:
            return "isn't attached"
        return "root is there already" if x in tree else bench - {tree} | {rooted(tree, x)}
    if y in limbs_of(x):
        return "onto a part of itself"
    moved = {rebuilt(tree, x, y) for tree in bench} - {None}
    return moved if moved != bench else "there already"


def branches(limb, path=""):
    """What's drawn left of each limb. Its path has u for each upper side, and l for each lower."""
    uprights = "".join("  " if a == b else "│ " for a, b in zip(path, path[1:]))
    drawn = {limb: uprights + {"": "", "u": "┌─", "l": "└─"}[path[-1:]]}
    if not is_fossil(limb):
        for side, turn in zip(oldest_first(limb), "ul"):
            drawn.update(branches(side, path + turn))
    return drawn


def explains(limb, has, signs, marks):
    if signs[limb]:
        if (signs[limb] == "+") == has:
            return False
        has = not has
    if is_fossil(limb):
        return marks[limb] in ("?", "●" if has else "·")
    return all(explains(side, has, signs, marks) for side in limb)


def check_replies(bench, drawer, titles, drawing, listing):
    names = names_of(bench)
    left = {limb: text for tree in bench for limb, text in branches(tree).items()}
    header, *rows, totals = drawing
    assert len(rows) == len(names)
    for row, (limb, name) in zip(rows, names.items()):
        label = f"{limb} {drawer[limb].name} +{drawer[limb].age}" if is_fossil(limb) else name
        assert re.match(f"{left[limb]}{label}( |$)", row), row

    total = 0
    for column, title in enumerate(titles):
        at = header.index("age") + 3 + 3 * column
        cells = {limb: row[at : at + 3].strip() for limb, row in zip(names, rows)}
        assert header[at : at + 3].strip() == title[:2]
        marks = {letter: fossil.marks[column] for letter, fossil in drawer.items()}
        signs = {limb: cell[:1].strip("●·?") for limb, cell in cells.items()}
        assert all(cell == signs[limb] + marks.get(limb, "") for limb, cell in cells.items())
        assert all(any(explains(tree, has, signs, marks) for has in (False, True)) for tree in bench)

        expected = []
        for limb in filter(signs.get, names):
            on_limb = fossils(limb)
            what = {"+": "gained", "-": "lost"}[signs[limb]]
            place = f"{limb} {drawer[limb].name}" if is_fossil(limb) else f"fork {names[limb]} ({' '.join(on_limb)})"
            age = max(drawer[fossil].age for fossil in on_limb)
            expected.append(f"  {what} at {place}, by {age} million years ago")
            seen[what, is_fossil(limb)] += 1

        count = len(expected)
        assert int(totals[at : at + 3]) == count
        assert listing.pop(0) == f"{title}: {count} change{'' if count == 1 else 's'}"
        assert sorted(listing.pop(0) for _ in expected) == sorted(expected)
        total += count

    [standing] = listing
    assert re.match(f"{total} changes? so far" if len(bench) > 1 else f"Score: {total} change", standing)


def play(level, seed, lines):
    command = [os.environ["PROGRAM"], "--level", str(level), "--seed", str(seed)]
    typed = "".join(line + "\n" for line in lines)
    return subprocess.run(command, input=typed, capture_output=True, encoding="utf-8", check=True).stdout


Fossil = collections.namedtuple("Fossil", "name age marks")


def check(level, seed):
    opening = play(level, seed, [])
    rows = re.findall(r"^([A-L]) (\w+) +(\d+) ([ ●·?]+)$", opening, re.MULTILINE)
    drawer = {letter: Fossil(name, int(age), marks.split()) for letter, name, age, marks in rows}
    key = opening.split("\n\n")[-3].splitlines()[:-1]
    titles = [entry[3:] for line in key for entry in line.split("   ")]

    rng = random.Random(seed)
    bench, past, turns = set(drawer), [], []
    for verb in rng.choices(["join", "move", "cut", "root", "undo"], [3, 4, 1, 2, 2], k=144):
        names = names_of(bench)
        x, y = rng.choices(list(names), k=2)
        operands = {"undo": [], "cut": [x], "root": [x]}.get(verb, [x, y])
        line = " ".join([verb] + [names[limb] for limb in operands])
        if verb == "undo":
            outcome = past.pop() if past else "no move to take back"
        elif not isinstance(outcome := after_move(bench, verb, x, y), str):
            past.append(bench)
        if not isinstance(outcome, str):
            bench = outcome
        turns.append((line, outcome))

    # A drawing may have blank lines in it, so a word that's no command marks where a reply ends.
    lines = [each for line, _ in turns for each in (line, "end", "changes", "end")]
    said = play(level, seed, lines)[len(opening) :].split('There\'s no command "end". Try "help".')
    replies = [[line for line in reply.splitlines() if line] for reply in said[:-1]]
    assert len(replies) == 2 * len(turns)
    for at, (line, outcome) in enumerate(turns):
        reply, listing = replies[2 * at : 2 * at + 2]
        try:
            if isinstance(outcome, str):
                assert len(reply) == 1 and outcome in reply[0], outcome
                seen[outcome] += 1
            else:
                check_replies(outcome, drawer, titles, reply[: reply.index(listing[-1])], listing)
        except Exception:
            print(f"level {level}, seed {seed}, turn {at + 1}: {line}", *reply, sep="\n")
            raise


for level in range(1, 6):
    for seed in range(6):
        check(level, seed)

# Gains and losses, at forks and at fossils, and each of the six refusals.
assert len(seen) == 4 + 6, seen
