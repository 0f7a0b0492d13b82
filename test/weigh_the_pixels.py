#!/usr/bin/env python3
"""Weighs bundles from pictures of the built page, as a very patient player could.

It takes the size of a square from the net's lines, each piece's area from its paint, and its
heaviness from the swatch that has its color. It reads none of the page's coordinates.
"""
import cmath
import sys
import time

sys.dont_write_bytecode = True
from chromium import mean_position, open_site

MARKS = ".pin, .true-point, .answer, .crosshair"

# A desktop, a phone and a phone on its side, since each has styles of its own.
SCREENS = [(1280, 800, "light"), (390, 800, "dark"), (800, 390, "light")]


def read_key(tab):
    """Each swatch's color, and the heaviness that's written beside it."""
    key = []
    for i, heaviness in enumerate(tab.texts(".key b")):
        swatch = tab.picture(f".key li:nth-child({i + 1}) .swatch", pixels=25)
        key.append((swatch.color([12 * swatch.width + 12]), int(heaviness)))
    return key


def color_gap(a, b):
    return max(abs(x - y) for x, y in zip(a, b))


def read_pieces(tab, frame, key):
    """Each piece's heaviness, area and middle."""
    whole = tab.picture(frame, without=f"{MARKS}, line.rope")
    pieces = []
    for i in range(len(tab.texts(f"{frame} .piece"))):
        alone = tab.picture(frame, only=f"{frame} .piece:nth-of-type({i + 1})")
        solid = alone.solid_pixels()
        color = whole.color(solid)
        assert color_gap(color, alone.color(solid)) < 1, f"something covers piece {i + 1}"

        # A piece's edges and markings shade it a little.
        matches = [heaviness for swatch, heaviness in key if color_gap(swatch, color) < 30]
        assert len(matches) == 1, f"piece {i + 1} is painted {color}, and the key has {key}"
        pieces.append((matches[0], alone.area(), alone.middle()))
    return pieces


def balance_of(pieces):
    weight = sum(heaviness * area for heaviness, area, _ in pieces)
    return sum(heaviness * area * middle for heaviness, area, middle in pieces) / weight


def line_spacing(sums):
    """The distance between the net's lines, given how much paint each row or column has."""
    ridge = {at: sums[at] - max(sums[at - 4], sums[at + 4]) for at in range(4, len(sums) - 4)}
    least = max(ridge.values()) / 3
    lines = []
    for at, height in ridge.items():
        if height > least and not (lines and at - lines[-1] < 6):
            ground = max(sums[at - 4], sums[at + 4])
            lines.append(at - 3 + mean_position([max(0, it - ground) for it in sums[at - 3 : at + 4]]))
    assert len(lines) >= 4, "the net has too few lines to measure by"
    spacing = (lines[-1] - lines[0]) / (len(lines) - 1)
    assert all(abs(b - a - spacing) < 1 for a, b in zip(lines, lines[1:])), f"the net is uneven: {lines}"
    return spacing


def read_square(tab, frame):
    """The width of one of the net's squares. The bundle has to be level."""
    net = tab.picture(frame, only=f"{frame} > g", without=f"{MARKS}, .piece, .rope")
    assert max(net.alpha) < 200, "something solid is drawn that isn't weighed"
    across, down = line_spacing(net.columns()), line_spacing(net.rows())
    assert abs(across / down - 1) < 0.01, f"the net's squares are {across} by {down}"
    return (across * down) ** 0.5 / net.zoom


def place_of(tab, frame, mark):
    return tab.picture(frame, only=f"{frame} {mark}").middle()


def whole_weights(pieces, square):
    weights = []
    for heaviness, area, _ in pieces:
        # Smoothed edges add up to a quarter of a square.
        squares = area / square**2
        assert abs(squares - round(squares)) < 0.35, f"a piece covers {squares} squares"
        weights.append(heaviness * round(squares))
    return weights


def play_bundle(tab, turn):
    key, square = read_key(tab), read_square(tab, ".stage")
    pieces = read_pieces(tab, ".stage", key)
    weights = whole_weights(pieces, square)

    # A miss is rounded up to a tenth, after the pin and the true point have each been rounded.
    tab.click_at(balance_of(pieces) + cmath.rect(1.45 * square, turn))
    tab.wait_for(".confession")
    miss = float(tab.texts(".confession")[0].split()[3])
    assert 1.4 <= miss <= 1.6, f"a miss of 1.45 squares is given as {miss}"
    assert tab.texts(".weight") == [str(it) for it in weights], f"the picture weighs {weights}"

    hanging = read_pieces(tab, ".stage", key)
    balance = balance_of(hanging)
    square *= (hanging[0][1] / pieces[0][1]) ** 0.5
    error = (place_of(tab, ".stage", ".true-point") - balance) / square
    drop = (balance - place_of(tab, ".stage", ".pin")) / square
    assert abs(error) < 0.05, f"the true point is marked {error} squares from where the picture balances"
    assert abs(drop - 1.45j) < 0.1, f"the picture balances {drop} squares from the pin"


with open_site("/?caravan=1") as tab:
    # These are the three lessons, and a trial of each habit.
    for index in range(6):
        print(f"bundle {index + 1}", flush=True)
        tab.set_screen(*SCREENS[index % len(SCREENS)])
        time.sleep(0.5)  # A bundle takes no presses while it's being lowered.
        play_bundle(tab, turn=index)
        tab.press(".story .primary")
