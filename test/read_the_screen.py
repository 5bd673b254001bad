#!/usr/bin/env python3
"""Types random moves of every kind, and undos, into the built program, $PROGRAM, and reads each reply.

A plain model, written from README.md and NOTES.md, says what the trees should be after each move.
The signs in each drawing have to explain the fossils, and the list of changes has to agree with them.
The model also works out the whole reply to `time`, by trying every move.
"""
import collections
import functools
import itertools
import random
import re

from built_game import play

seen = collections.Counter()


# A limb is a fossil's letter or a frozenset of two limbs, so the model's trees have no order.
def is_fossil(limb):
    return isinstance(limb, str)


def oldest_first(limbs):
    return sorted(limbs, key=lambda limb: min(fossils(limb)))


@functools.cache
def limbs_of(limb):
    """Every limb of a tree, down the page."""
    if is_fossil(limb):
        return [limb]
    upper, lower = oldest_first(limb)
    return limbs_of(upper) + [limb] + limbs_of(lower)


@functools.cache
def fossils(limb):
    return [part for part in limbs_of(limb) if is_fossil(part)]


def names_of(bench):
    """What to type for each limb, down the page."""
    limbs = [limb for tree in oldest_first(bench) for limb in limbs_of(tree)]
    forks = [limb for limb in limbs if not is_fossil(limb)]
    return {limb: limb if is_fossil(limb) else str(forks.index(limb) + 1) for limb in limbs}


def rebuilt(tree, limb, target=None):
    """Takes the limb out of the tree, and puts it beside whatever is then left of the target."""
    if tree == limb:
        return None
    rest = tree
    if not is_fossil(tree):
        sides = [side for side in (rebuilt(side, limb, target) for side in tree) if side]
        rest = frozenset(sides) if len(sides) == 2 else sides[0]
    return frozenset([rest, limb]) if tree == target else rest


def rooted(tree, limb):
    """Takes the tree as a mobile, a set of strings between its limbs, and hangs it from one string."""
    strings = {frozenset([fork, side]) for fork in limbs_of(tree) if fork != tree and not is_fossil(fork) for side in fork}
    strings.add(tree)  # The first fork goes, and its two sides are tied together.

    def hanging(knot, above):
        below = [end for string in strings if knot in string for end in string - {knot, above}]
        return frozenset(hanging(end, knot) for end in below) if below else knot

    [parent] = [fork for fork in limbs_of(tree) if not is_fossil(fork) and limb in fork]
    return frozenset([limb, hanging(parent, limb)])


def after_move(bench, verb, x, y):
    """Returns the new bench, or a part of the refusal."""
    if verb == "join":
        both = frozenset(tree for tree in bench if x in limbs_of(tree) or y in limbs_of(tree))
        return bench - both | {both} if len(both) == 2 else "in the same tree already"
    if verb == "cut":
        return "isn't attached" if x in bench else {rebuilt(tree, x) for tree in bench} | {x}
    if verb == "root":
        [tree] = [tree for tree in bench if x in limbs_of(tree)]
        if x == tree:
            return "isn't attached"
        return "root is there already" if x in tree else bench - {tree} | {rooted(tree, x)}
    if y in limbs_of(x):
        return "onto a part of itself"
    moved = {rebuilt(tree, x, y) for tree in bench} - {None}
    return moved if moved != bench else "there already"


def random_build(rng, bench, drawer):
    """Returns what to type after `build`, and the new bench or a part of the refusal."""
    named = rng.sample(sorted(drawer), rng.choice([len(drawer), rng.randint(1, len(drawer))]))
    trees = list(named)
    while len(trees) > 1:
        trees.append(frozenset(trees.pop(rng.randrange(len(trees))) for _ in range(2)))
    tree = oldest_first(bench)[0] if rng.random() < 0.3 else trees[0]

    def written(limb):
        if is_fossil(limb):
            return rng.choice([limb, limb.lower(), drawer[limb].name])
        return "(" + rng.choice([" ", ",", " , "]).join(map(written, rng.sample(oldest_first(limb), 2))) + ")"

    if rng.random() < 0.15:
        return f"({written(tree)} {rng.choice(fossils(tree))})", "more than once"
    built = {tree} | set(drawer) - set(fossils(tree))
    return written(tree) + rng.choice(["", ";"]), built if built != bench else "have that tree already"


def branches(limb, path=""):
    """What's drawn left of each limb. Its path has u for each upper side, and l for each lower."""
    uprights = "".join("  " if a == b else "│ " for a, b in zip(path, path[1:]))
    drawn = {limb: uprights + {"": "", "u": "┌─", "l": "└─"}[path[-1:]]}
    if not is_fossil(limb):
        for side, turn in zip(oldest_first(limb), "ul"):
            drawn.update(branches(side, path + turn))
    return drawn


def explains(limb, has, signs, marks):
    if signs[limb]:
        if (signs[limb] == "+") == has:
            return False
        has = not has
    if is_fossil(limb):
        return marks[limb] in ("?", "●" if has else "·")
    return all(explains(side, has, signs, marks) for side in limb)


def place(limb, names, drawer):
    return f"{limb} {drawer[limb].name}" if is_fossil(limb) else f"fork {names[limb]} ({' '.join(fossils(limb))})"


def age_of(limb, drawer):
    return max(drawer[fossil].age for fossil in fossils(limb))


def gaps_of(bench, drawer):
    """The length of the gap that leads to each fork's younger side."""
    forks = [limb for tree in bench for limb in limbs_of(tree) if not is_fossil(limb)]
    sides = [sorted(fork, key=lambda side: age_of(side, drawer)) for fork in forks]
    return {younger: age_of(older, drawer) - age_of(younger, drawer) for younger, older in sides}


def ghost_time(bench, drawer):
    return sum(gaps_of(bench, drawer).values())


def score(bench, drawer):
    """By Fitch's method."""
    def fitch(limb, column):
        if is_fossil(limb):
            return set(drawer[limb].marks[column].replace("?", "●·")), 0
        (one, one_cost), (other, other_cost) = (fitch(side, column) for side in limb)
        return one & other or one | other, one_cost + other_cost + (not one & other)

    return sum(fitch(tree, column)[1] for tree in bench for column in range(len(drawer["A"].marks)))


def advice(bench, drawer):
    [tree] = bench
    names, now, changes = names_of(bench), ghost_time(bench, drawer), score(bench, drawer)
    options = []
    if "A" not in tree:
        options.append((ghost_time({rooted(tree, "A")}, drawer), "root A"))
    else:
        for (x_row, x), (y_row, y) in itertools.product(enumerate(names), repeat=2):
            moved = after_move(bench, "move", x, y)
            if not isinstance(moved, str) and ghost_time(moved, drawer) < now and score(moved, drawer) <= changes:
                rank = (ghost_time(moved, drawer), score(moved, drawer), x_row, y_row)
                options.append((*rank, f"move {names[x]} {names[y]}"))
    if not options:
        seen["no advice"] += 1
        return "No one move saves time without adding a change."
    after, *_, command = min(options)
    seen["advice", command[:4]] += 1
    return f'Try "{command}": it saves {now - after} million years, and adds no change.'


def time_reply(bench, drawer, par_time):
    names, gaps = names_of(bench), gaps_of(bench, drawer)
    lines = []
    for limb in sorted(filter(gaps.get, names), key=gaps.get, reverse=True):
        gap, age = gaps[limb], age_of(limb, drawer)
        lines.append(f"{gap} million years to {place(limb, names, drawer)}, from {age + gap} to {age}")
    total = f"{ghost_time(bench, drawer)} million years."
    if len(bench) > 1:
        return lines + [f"Ghost time so far: {total}"]
    return lines + [f"Ghost time: {total} The tree that set par has {par_time}.", advice(bench, drawer)]


def drawn_tree(rows):
    """Reads a tree from its drawing, in which a limb's own row is the least indented of its rows."""
    if len(rows) == 1:
        return re.search("[A-L]", rows[0])[0]
    at = min(range(len(rows)), key=lambda at: re.search("[A-L┤]", rows[at]).start())
    return frozenset([drawn_tree(rows[:at]), drawn_tree(rows[at + 1 :])])


def check_replies(bench, drawer, titles, drawing, listing):
    names = names_of(bench)
    left = {limb: text for tree in bench for limb, text in branches(tree).items()}
    header, *rows, totals = drawing
    assert len(rows) == len(names)
    for row, (limb, name) in zip(rows, names.items()):
        label = f"{limb} {drawer[limb].name} +{drawer[limb].age}" if is_fossil(limb) else name
        assert re.match(f"{left[limb]}{label}( |$)", row), row

    total = 0
    for column, title in enumerate(titles):
        at = header.index("age") + 3 + 3 * column
        cells = {limb: row[at : at + 3].strip() for limb, row in zip(names, rows)}
        assert header[at : at + 3].strip() == title[:2]
        marks = {letter: fossil.marks[column] for letter, fossil in drawer.items()}
        signs = {limb: cell[:1].strip("●·?") for limb, cell in cells.items()}
        assert all(cell == signs[limb] + marks.get(limb, "") for limb, cell in cells.items())
        assert all(any(explains(tree, has, signs, marks) for has in (False, True)) for tree in bench)

        expected = []
        for limb in filter(signs.get, names):
            what = {"+": "gained", "-": "lost"}[signs[limb]]
            expected.append(f"  {what} at {place(limb, names, drawer)}, by {age_of(limb, drawer)} million years ago")
            seen[what, is_fossil(limb)] += 1

        count = len(expected)
        assert int(totals[at : at + 3]) == count
        assert listing.pop(0) == f"{title}: {count} change{'' if count == 1 else 's'}"
        assert sorted(listing.pop(0) for _ in expected) == sorted(expected)
        total += count

    [standing] = listing
    assert re.match(f"{total} changes? so far" if len(bench) > 1 else f"Score: {total} change", standing)


Fossil = collections.namedtuple("Fossil", "name age marks")


def check(level, seed):
    opening = play(level, seed, [])
    rows = re.findall(r"^([A-L]) (\w+) +(\d+) ([ ●·?]+)$", opening, re.MULTILINE)
    drawer = {letter: Fossil(name, int(age), marks.split()) for letter, name, age, marks in rows}
    key = opening.split("\n\n")[-3].splitlines()[:-1]
    titles = [entry[3:] for line in key for entry in line.split("   ")]
    answer = drawn_tree(play(level, seed, ["answer"])[len(opening) :].splitlines()[1:-3])
    par_time = ghost_time({answer}, drawer)

    rng = random.Random(seed)
    bench, past, turns = set(drawer), [], []
    for verb in rng.choices(["join", "build", "move", "cut", "root", "undo"], [3, 1, 4, 1, 2, 2], k=156):
        names = names_of(bench)
        x, y = rng.choices(list(names), k=2)
        if verb == "root" and rng.random() < 0.5:
            x = "A"  # Otherwise `time` would seldom have any advice but this.
        operands = {"undo": [], "cut": [x], "root": [x]}.get(verb, [x, y])
        line = " ".join([verb] + [names[limb] for limb in operands])
        if verb == "undo":
            outcome = past.pop() if past else "no move to take back"
        elif verb == "build":
            typed, outcome = random_build(rng, bench, drawer)
            line = f"build {typed}"
        else:
            outcome = after_move(bench, verb, x, y)
        if not isinstance(outcome, str):
            if verb != "undo":
                past.append(bench)
            bench = outcome
        turns.append((line, outcome))

    # A drawing may have blank lines in it, so a word that's no command marks where a reply ends.
    lines = [each for line, _ in turns for each in (line, "end", "changes", "end", "time", "end")]
    said = play(level, seed, lines)[len(opening) :].split('There\'s no command "end". Try "help".')
    replies = [[line for line in reply.splitlines() if line] for reply in said[:-1]]
    assert len(replies) == 3 * len(turns)
    for at, (line, outcome) in enumerate(turns):
        reply, listing, gaps = replies[3 * at : 3 * at + 3]
        try:
            if isinstance(outcome, str):
                assert len(reply) == 1 and outcome in reply[0], outcome
                seen[outcome] += 1
            else:
                check_replies(outcome, drawer, titles, reply[: reply.index(listing[-1])], listing)
                expected = time_reply(outcome, drawer, par_time)
                assert gaps == expected, (gaps, expected)
        except Exception:
            print(f"level {level}, seed {seed}, turn {at + 1}: {line}", *reply, sep="\n")
            raise


for level in range(1, 6):
    for seed in range(6):
        check(level, seed)

# Gains and losses, at forks and at fossils, each of the eight refusals, and each kind of advice.
assert len(seen) == 4 + 8 + 3, seen
