"""Runs the built program, $PROGRAM, for the scripts in this folder. Each starts in an empty folder."""
import collections
import contextlib
import os
import pathlib
import subprocess
import sys

Run = collections.namedtuple("Run", "exit_code stdout stderr")

DRAWING = pathlib.Path("out.svg")


def example(name):
    return (pathlib.Path(__file__).resolve().parent.parent / "examples" / name).read_text()


def run(text, *options, drawing=DRAWING):
    pathlib.Path("job.txt").write_text(text)
    done = subprocess.run([os.environ["PROGRAM"], "job.txt", drawing, *map(str, options)], capture_output=True)
    return Run(done.returncode, done.stdout.decode(), done.stderr.decode())


def lay_out(text, *options):
    """The job has to be laid. Returns what's printed, and leaves the drawing at DRAWING."""
    done = run(text, *options)
    assert done.exit_code == 0, done
    return done.stdout


def refusal(text):
    """The job has to be refused as having no layout. Returns the reason."""
    done = run(text, drawing="refused.svg")
    assert done.exit_code == 1 and not done.stdout and not os.path.exists("refused.svg"), done
    return done.stderr


def seeds(usual_count):
    """To try more jobs than usual, give a script the first seed and the one to stop at."""
    return range(*map(int, sys.argv[1:] or [usual_count]))


@contextlib.contextmanager
def printed_if_it_fails(text, *options):
    """Prints a generated job if a check of it fails, so that it can be run by hand."""
    try:
        yield
    except Exception:
        print("This job failed, with", *options, "\n" + text, file=sys.stderr)
        raise
