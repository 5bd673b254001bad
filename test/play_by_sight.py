#!/usr/bin/env python3
"""Plays the built program, $PROGRAM, knowing only what it prints.

It reads the drawer off the screen, builds trees and regrafts them, and checks each printed score
and verdict against Fitch's method, which the game itself doesn't use.
"""
import random
import re

from built_game import play

STATES = {"●": {True}, "·": {False}, "?": {True, False}}


def fitch(tree, drawer, column):
    if isinstance(tree, str):
        return STATES[drawer[tree][column]], 0
    (left, left_cost), (right, right_cost) = (fitch(side, drawer, column) for side in tree)
    return (left & right or left | right), left_cost + right_cost + (not left & right)


def score(tree, drawer):
    return sum(fitch(tree, drawer, column)[1] for column in range(len(drawer["A"])))


def without(tree, fossil):
    if isinstance(tree, str):
        return tree
    if fossil in tree:
        return tree[1] if tree[0] == fossil else tree[0]
    return tuple(without(side, fossil) for side in tree)


def grafted(tree, fossil, sister):
    if isinstance(tree, str):
        return (tree, fossil) if tree == sister else tree
    return tuple(grafted(side, fossil, sister) for side in tree)


def check(level, seed):
    """Returns whether the game was won."""
    opening = play(level, seed, [])
    rows = re.findall(r"^([A-L]) \w+ +\d+ ([ ●·?]+)$", opening, re.MULTILINE)
    drawer = {letter: marks.split() for letter, marks in rows}
    par = int(re.search(r"Par is (\d+)", opening)[1])

    rng = random.Random(seed)
    letters = rng.sample(sorted(drawer), len(drawer))
    tree, lines = letters[0], []
    for letter in letters[1:]:
        lines.append(f"join {letters[0]} {letter}")
        tree = (tree, letter)

    # A few moves at random, and then only those that do no harm.
    scores = [score(tree, drawer)]
    for attempt in range(600):
        fossil, sister = rng.sample(letters, 2)
        moved = grafted(without(tree, fossil), fossil, sister)
        is_new = f"'{fossil}', '{sister}'" not in str(tree) and f"'{sister}', '{fossil}'" not in str(tree)
        if is_new and (attempt < 10 or score(moved, drawer) <= scores[-1]):
            tree = moved
            lines.append(f"move {fossil} {sister}")
            scores.append(score(tree, drawer))

    printed = re.findall(r"^Score: (\d+) changes(.*)$", play(level, seed, lines), re.MULTILINE)
    said = [(int(count), "You win!" in rest) for count, rest in printed]
    assert said == [(count, count <= par) for count in scores], (level, seed, said, scores)
    return scores[-1] <= par


for level in range(1, 6):
    wins = [check(level, seed) for seed in range(8)]
    assert any(wins), f"no game at level {level} was won"
