#!/usr/bin/env python3
"""Weighs bundles from pictures of the built page, as a very patient player could.

It takes the size of a square from the net's lines, each piece's area from its paint, and its
heaviness from the swatch that has its color. It reads none of the page's coordinates.
At the end it checks the reckoning's fans and gallery in the same way.
"""
import cmath
import math
import sys
import time

sys.dont_write_bytecode = True
from chromium import mean_position, open_site

MARKS = ".pin, .true-point, .answer, .crosshair"

# A desktop, a phone and a phone on its side, since each has styles of its own.
SCREENS = [(1280, 800, "light"), (390, 800, "dark"), (800, 390, "light")]


def read_key(tab):
    """Each swatch's color, and the heaviness that's written beside it."""
    key = []
    for i, heaviness in enumerate(tab.texts(".key b")):
        swatch = tab.picture(f".key li:nth-child({i + 1}) .swatch", pixels=25)
        key.append((swatch.color([12 * swatch.width + 12]), int(heaviness)))
    return key


def color_gap(a, b):
    return max(abs(x - y) for x, y in zip(a, b))


def read_pieces(tab, frame, key):
    """Each piece's heaviness, area and middle."""
    whole = tab.picture(frame, without=f"{MARKS}, line.rope")
    pieces = []
    for i in range(len(tab.texts(f"{frame} .piece"))):
        alone = tab.picture(frame, only=f"{frame} .piece:nth-of-type({i + 1})")
        solid = alone.solid_pixels()
        color = whole.color(solid)
        assert color_gap(color, alone.color(solid)) < 1, f"something covers piece {i + 1}"

        # A piece's edges and markings shade it a little.
        matches = [heaviness for swatch, heaviness in key if color_gap(swatch, color) < 30]
        assert len(matches) == 1, f"piece {i + 1} is painted {color}, and the key has {key}"
        pieces.append((matches[0], alone.area(), alone.middle()))
    return pieces


def balance_of(pieces):
    weight = sum(heaviness * area for heaviness, area, _ in pieces)
    return sum(heaviness * area * middle for heaviness, area, middle in pieces) / weight


def line_spacing(sums):
    """The distance between the net's lines, given how much paint each row or column has."""
    ridge = {at: sums[at] - max(sums[at - 4], sums[at + 4]) for at in range(4, len(sums) - 4)}
    least = max(ridge.values()) / 3
    lines = []
    for at, height in ridge.items():
        if height > least and not (lines and at - lines[-1] < 6):
            ground = max(sums[at - 4], sums[at + 4])
            lines.append(at - 3 + mean_position([max(0, it - ground) for it in sums[at - 3 : at + 4]]))
    assert len(lines) >= 4, "the net has too few lines to measure by"
    spacing = (lines[-1] - lines[0]) / (len(lines) - 1)
    assert all(abs(b - a - spacing) < 1 for a, b in zip(lines, lines[1:])), f"the net is uneven: {lines}"
    return spacing


def read_square(tab, frame):
    """The width of one of the net's squares. The bundle has to be level."""
    net = tab.picture(frame, only=f"{frame} > g", without=f"{MARKS}, .piece, .rope")
    assert max(net.alpha) < 200, "something solid is drawn that isn't weighed"
    across, down = line_spacing(net.columns()), line_spacing(net.rows())
    assert abs(across / down - 1) < 0.01, f"the net's squares are {across} by {down}"
    return (across * down) ** 0.5 / net.zoom


def place_of(tab, frame, mark):
    return tab.picture(frame, only=f"{frame} {mark}").middle()


def whole_weights(pieces, square):
    weights = []
    for heaviness, area, _ in pieces:
        # Smoothed edges add up to a quarter of a square.
        squares = area / square**2
        assert abs(squares - round(squares)) < 0.35, f"a piece covers {squares} squares"
        weights.append(heaviness * round(squares))
    return weights


def expect_true_point(tab, frame, pieces, square):
    error = abs(place_of(tab, frame, ".true-point") - balance_of(pieces)) / square
    assert error < 0.05, f"the true point is marked {error} squares from where the picture balances"


def play_bundle(tab, key, turn):
    """Pins the bundle 1.45 squares off, and returns its pieces' weights."""
    square = read_square(tab, ".stage")
    pieces = read_pieces(tab, ".stage", key)
    weights = whole_weights(pieces, square)

    # A miss is rounded up to a tenth, after the pin and the true point have each been rounded.
    tab.click_at(balance_of(pieces) + cmath.rect(1.45 * square, turn))
    tab.wait_for(".confession")
    miss = float(tab.texts(".confession")[0].split()[3])
    assert 1.4 <= miss <= 1.6, f"a miss of 1.45 squares is given as {miss}"
    assert tab.texts(".weight") == [str(it) for it in weights], f"the picture weighs {weights}"

    hanging = read_pieces(tab, ".stage", key)
    square *= (hanging[0][1] / pieces[0][1]) ** 0.5
    expect_true_point(tab, ".stage", hanging, square)
    drop = (balance_of(hanging) - place_of(tab, ".stage", ".pin")) / square
    assert abs(drop - 1.45j) < 0.1, f"the picture balances {drop} squares from the pin"
    return weights


def drift_of(tab, frame, pin):
    """Where a pin is, on a map that has the true point at 0 and the bait at 1."""
    truth = place_of(tab, frame, ".true-point")
    return (place_of(tab, frame, pin) - truth) / (place_of(tab, frame, ".bait") - truth)


def depth_in_fan(drift):
    """This is positive within 30° of the way to the bait, and nearer it than the true point is."""
    return min(drift.real * math.sin(math.pi / 6) - abs(drift.imag) * math.cos(math.pi / 6), 1 - abs(drift - 1))


def expect_fan(tab, chart):
    truth = place_of(tab, chart, ".true-point")
    way = place_of(tab, chart, ".bait") - truth
    fan, inside, outside = tab.picture(chart, only=f"{chart} .fan"), [], []
    for i in range(0, len(fan.alpha), 7):
        drift = (fan.place(i) - truth) / way
        depth = depth_in_fan(drift)
        if abs(depth) > 0.01:
            assert (fan.alpha[i] > 0) == (depth > 0), f"the fan is wrong at {drift}"
            (inside if depth > 0 else outside).append(i)

    # None of it is cut off, and it can be told from the paper.
    assert abs(fan.area() / abs(way) ** 2 - (3**0.5 / 2 + math.pi / 3)) < 0.02
    whole = tab.picture(chart)
    assert color_gap(whole.color(inside), whole.color(outside)) > 20


def expect_keepsake(tab, key, tile, weights):
    square, pieces = read_square(tab, tile), read_pieces(tab, tile, key)
    assert whole_weights(pieces, square) == weights
    expect_true_point(tab, tile, pieces, square)


with open_site("/?caravan=1") as tab:
    weights, drifts = [], {}
    for index in range(12):
        print(f"bundle {index + 1}", flush=True)
        tab.set_screen(*SCREENS[index % len(SCREENS)])
        time.sleep(0.5)  # Waits out the guard against double presses.

        # The first six are the three lessons, and a trial of each habit.
        if index < 6:
            key = read_key(tab)
            weights.append(play_bundle(tab, key, turn=index))
            diagnoses = tab.texts(".diagnosis")
            if index < 3:
                # Only the third lesson's pin heads for a habit's spot, which is the charred straw.
                assert diagnoses == (["Your pin was drawn to the darkest piece."] if index == 2 else []), diagnoses
            else:
                [diagnosis] = diagnoses
                habit = diagnosis.removeprefix("The bait was ").split(",")[0]
                drifts[habit] = drift_of(tab, ".stage", ".pin")
                assert ("drawn that way" in diagnosis) == (depth_in_fan(drifts[habit]) > 0), diagnosis
        else:
            tab.click_at(place_of(tab, ".stage", ".net"))
            tab.wait_for(".confession")
        time.sleep(0.5)  # Nothing moves on from a fresh pin.
        tab.press(".story .primary")

    print("the reckoning", flush=True)
    tab.set_screen(*SCREENS[0])
    assert sorted(tab.texts(".finding h3")) == sorted(drifts) and len(drifts) == 3
    for i, habit in enumerate(tab.texts(".finding h3")):
        chart = f".finding:nth-child({i + 1}) svg"
        expect_fan(tab, chart)
        first_dot = drift_of(tab, chart, ":not(.drift) + .drift")
        assert abs(first_dot - drifts[habit]) < 0.02, f"a pin at {drifts[habit]} is charted at {first_dot}"

    for index in (1, 4):
        expect_keepsake(tab, key, f".gallery li:nth-child({index + 1}) svg", weights[index])
