"""Reads a job, and the rows of a printed table."""
import collections
import re
import types

# A row of the table. Its mark is "", "left", "right" or "(turn over)".
Row = collections.namedtuple("Row", "name mark tail is_turned")

# One side of a match, or what a motif names. Its hand is "", "left" or "right".
Side = collections.namedtuple("Side", "name hand spot")


def point(word):
    return complex(*map(float, word.split(",")))


def read_job(text):
    job = types.SimpleNamespace(cloth={}, flaws=[], borders={}, pieces={}, matches=[], motifs=[])
    for line in text.splitlines():
        match line.partition("#")[0].split():
            case ["piece", name]:
                piece = job.pieces[name] = types.SimpleNamespace(
                    outline=[], points={}, hem=[], is_crosswise=False, arrow=None
                )
            case ["cut", count, *pairs]:
                piece.count, piece.is_pair = int(count), bool(pairs)
            case ["allowance", allowance]:
                piece.allowance = float(allowance)
            case ["grain", tail, head]:
                piece.tail, piece.head = point(tail), point(head)
            case ["crosswise"]:
                piece.is_crosswise = True
            case ["arrow", way]:
                piece.arrow = way
            case ["outline", *words]:
                piece.outline += map(point, words)
            case ["hem", *words]:
                piece.hem = list(map(point, words))
            case ["border", edge, depth]:
                job.borders[edge] = float(depth)
            case ["motif", name, word]:
                piece_name, *hand, spot = name.split(".")
                place = [None if number == "any" else float(number) for number in word.split(",")]
                job.motifs.append((Side(piece_name, "".join(hand), spot), place))
            case ["point", name, word]:
                piece.points[name] = point(word)
            case ["flaw", *words, "margin", margin]:
                job.flaws.append(([point(word) for word in words], float(margin)))
            case ["flaw", *words]:
                job.flaws.append(([point(word) for word in words], 0))
            case ["match", first, second]:
                job.matches.append((first.split("."), second.split(".")))
            case [keyword, *value]:
                job.cloth[keyword] = float(value[0]) if value else True
    return job


def read_row(line):
    label, tail, way = re.split("  +", line.rstrip())
    name, _, mark = label.partition(" ")
    return Row(name, mark, point(tail), {"to the bolt": False, "to the cut end": True}[way])
