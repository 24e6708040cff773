"""Makes random jobs, and the parts that the scripts build their own from. unchanged.py pins what
`job_text` gives for each seed."""
import cmath
import math

FARTHEST = 80  # No corner of a piece is further than this from its middle.


def word(spot):
    return f"{spot.real:.2f},{spot.imag:.2f}"


def star(rng, middle, size):
    """Returns an outline that goes once round a point, either way, so that it never crosses itself."""
    count, way = rng.randint(4, 8), rng.choice([1, -1])
    angles = [way * (index + rng.uniform(0, 0.8)) * math.tau / count for index in range(count)]
    return [middle + cmath.rect(size * rng.uniform(0.3, 1), angle) for angle in angles]


def piece_lines(rng, name, is_pair):
    middle = complex(rng.uniform(-500, 500), rng.uniform(-500, 500))
    outline = star(rng, middle, rng.choice([8, 30, FARTHEST]))
    arrow = rng.choice([5, -5, 5j, -5j, 5 + 5j, cmath.rect(5, rng.uniform(0, math.tau))])
    return [
        f"piece {name}",
        f"cut {rng.choice([1, 1, 2, 3])} {'pairs' if is_pair else ''}",
        f"allowance {rng.choice([0, 0.01, 1, 4.75, 10])}",
        f"grain {word(middle)} {word(middle + arrow)}",
        rng.choice(["", "crosswise"]),
        f"outline {' '.join(map(word, outline))}",
        *(f"point {spot} {word(rng.choice(outline))}" for spot in "ab"),
    ]


def flaw_line(rng, width):
    """Some flaws could hide in a piece, and some could hide one."""
    middle = complex(rng.uniform(0, 300), rng.uniform(0, width))
    streak = [middle, middle + cmath.rect(40, rng.uniform(0, math.tau))]
    corners = rng.choice([[middle], streak, star(rng, middle, 5), star(rng, middle, 120)])
    return f"flaw {' '.join(map(word, corners))}" + rng.choice(["", " margin 0.5", " margin 12"])


def match_lines(rng, is_pair):
    """A piece is matched to at most one earlier piece, so no two matches conflict."""
    for later in range(1, len(is_pair)):
        if rng.random() < 0.5:
            both = rng.sample([later, rng.randrange(later)], 2)
            hands = [""] if all(is_pair[p] for p in both) and rng.random() < 0.5 else [".left", ".right"]
            sides = [f"p{p}{rng.choice(hands) if is_pair[p] else ''}.{rng.choice('ab')}" for p in both]
            yield f"match {' '.join(sides)}"


def job_text(rng):
    """Returns a job that can be laid."""
    # The widest piece still has a whole repeat to move in.
    width = 2 * (FARTHEST + 10) + 60 + rng.uniform(1, 40)
    lines = [f"width {width:.2f}"] + [flag for flag in ["two-way", "reversible"] if rng.random() < 0.6]
    repeats = [f"repeat-{way} {rng.uniform(1, 60):.2f}" for way in ["along", "across"] if rng.random() < 0.6]
    lines += repeats + [flaw_line(rng, width) for _ in range(rng.randint(0, 4))]

    is_pair = [rng.random() < 0.5 for _ in range(rng.randint(1, 6))]
    for index in range(len(is_pair)):
        lines += piece_lines(rng, f"p{index}", is_pair[index])
    if repeats:
        lines += match_lines(rng, is_pair)
    return "\n".join(lines)


def search_options(rng, seed):
    return ["--tries", 32, "--seed", seed, "--grid", rng.choice([0.37, 1, 2.5, 11])]
