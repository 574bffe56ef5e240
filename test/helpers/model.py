"""A build's odds in Python's own numbers, which share nothing with the program's."""
import decimal
import sys
from decimal import Decimal
from fractions import Fraction

if hasattr(sys, "set_int_max_str_digits"):
    sys.set_int_max_str_digits(0)

# A report's figures are checked in exact fractions. Those are too slow for trying every retry at
# every step, so `test_outlook` works to 100 digits.
decimal.getcontext().prec = 100


def flake_rate(test, assumed):
    if "history" not in test:
        return Fraction(str(assumed))
    return Fraction(test["history"]["fails"], sum(test["history"].values()))


def forecast(stages, assumed):
    """Returns the chance that the build passes, and its expected time."""
    reached, seconds = Fraction(1), Fraction(0)
    for stage in stages:
        passes, attempt = Fraction(1), Fraction(stage["setup_seconds"])
        for test in stage["tests"]:
            flake = flake_rate(test, assumed)
            passes *= 1 - flake ** (test["retries"] + 1)
            runs = sum(flake**n for n in range(test["retries"] + 1))
            attempt += Fraction(str(test["seconds"])) * runs
        seconds += reached * attempt * sum((1 - passes) ** n for n in range(stage["retries"] + 1))
        reached *= 1 - (1 - passes) ** (stage["retries"] + 1)
    return reached, seconds


def check_figures(figures, stages, assumed):
    passes, seconds = forecast(stages, assumed)
    assert Fraction(figures["pass"]["exact"]) == passes
    assert Fraction(figures["false_failure"]["exact"]) == 1 - passes
    assert Fraction(figures["seconds"]["exact"]) == seconds
    return seconds


def retried(passes, seconds, retries):
    runs = 1 + sum((1 - passes) ** n for n in range(1, retries + 1))
    return 1 - (1 - passes) ** (retries + 1), seconds * runs


def test_outlook(test, retries, assumed):
    flake = flake_rate(test, assumed)
    passes = 1 - Decimal(flake.numerator) / flake.denominator
    return retried(passes, Decimal(str(test["seconds"])), retries)
