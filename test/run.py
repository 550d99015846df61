#!/usr/bin/env python3
# Tests the built program, $PROGRAM, over real sockets and on a large market.
import os
import random
import subprocess
from fractions import Fraction

import servers


def plan(market, budget, questions, stdout=subprocess.PIPE, **faults):
    command = [os.environ["PROGRAM"], "--budget", str(budget), "--questions", str(questions)]
    return servers.run(command, market, stdout=stdout, stderr=subprocess.PIPE, timeout=120, **faults)


def picks_in(report):
    rows = [line.split() for line in report.split("\n\n")[0].splitlines()[1:]]
    return [(row[1], int(row[3].replace(",", ""))) for row in rows]


def plan_by_asking_everything(market, budget):
    picks, reached, questions, left = [], 0, 0, dict(market)
    while True:
        gains = {
            name: servers.headcount(audience & ~reached)
            for name, (price, audience) in left.items()
            if price <= budget
        }
        questions += len(gains)
        name = min(gains, key=lambda name: (-Fraction(gains[name], left[name][0]), name), default=None)
        if name is None or gains[name] == 0:
            return picks, questions
        price, audience = left.pop(name)
        picks.append((name, gains[name]))
        reached |= audience
        budget -= price


def test_a_dropped_connection_is_counted():
    # An HTTP client may quietly repeat a request when a connection that it reused is closed.
    result, charged = plan(servers.SAMPLE, 350, 11, hang_up_on=[2, 7])
    assert (result.returncode, charged) == (0, 11), (result, charged)
    assert "Questions spent: 11 of 11 (2 got no answer" in result.stdout, result
    assert picks_in(result.stdout) == plan_by_asking_everything(servers.SAMPLE, 350)[0], result

    result, charged = plan(servers.SAMPLE, 60, 2, hang_up_on=[2])
    assert (result.returncode, charged) == (3, 2), (result, charged)


def test_a_lost_reply_is_asked_for_again_before_the_run_gives_up():
    result, charged = plan(servers.SAMPLE, 350, 5, hang_up_on=[1])
    assert (result.returncode, charged) == (1, 2), (result, charged)
    assert result.stdout.startswith("Plan: INCOMPLETE, 0 outlets\n"), result
    assert "Questions spent: 2 of 5 (1 got no answer" in result.stdout, result
    assert result.stdout.endswith("(needed: at least 4, left: 3)\n"), result


def test_a_reply_that_breaks_off_is_counted_and_not_used():
    result, charged = plan(servers.SAMPLE, 350, 11, cut_short_on=[2, 7])
    assert (result.returncode, charged) == (0, 11), (result, charged)
    assert "Questions spent: 11 of 11 (2 got no answer" in result.stdout, result
    assert picks_in(result.stdout) == plan_by_asking_everything(servers.SAMPLE, 350)[0], result


def test_broken_json_with_no_stated_length_stops_the_run():
    result, charged = plan(servers.SAMPLE, 350, 11, cut_short_on=[6], states_length=False)
    assert (result.returncode, charged) == (3, 6), (result, charged)
    assert picks_in(result.stdout) == [("Daily", 1000)], result


def test_lost_output_still_tells_the_questions_spent():
    with open("/dev/full", "w") as full:
        result, _ = plan(servers.SAMPLE, 350, 20, stdout=full)
    assert result.returncode == 4 and "questions spent: 9" in result.stderr, result


def test_a_large_market():
    rng = random.Random(1)
    market = {}
    for number in range(5000):
        first = rng.randrange(8000)
        audience = servers.readers(first, first + rng.randrange(200))
        market[f"outlet-{number}"] = (rng.randrange(20, 60), audience)

    expected, plain_questions = plan_by_asking_everything(market, 1500)
    result, charged = plan(market, 1500, plain_questions)
    assert result.returncode == 0 and picks_in(result.stdout) == expected, result
    assert f"Questions spent: {charged:,} of" in result.stdout, (result, charged)
    assert charged < plain_questions / 10, (charged, plain_questions)
    print(f"{len(expected)} picks took {charged} questions, and not {plain_questions}")

    result, charged = plan(market, 1500, 4999)
    assert (result.returncode, charged) == (1, 0), (result, charged)
    assert result.stdout.endswith("(needed: at least 5,000, left: 4,999)\n"), result


test_a_dropped_connection_is_counted()
test_a_lost_reply_is_asked_for_again_before_the_run_gives_up()
test_a_reply_that_breaks_off_is_counted_and_not_used()
test_broken_json_with_no_stated_length_stops_the_run()
test_lost_output_still_tells_the_questions_spent()
test_a_large_market()
