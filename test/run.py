#!/usr/bin/env python3
# Tests the built program, $PROGRAM, over real sockets and on a large market.
import codecs
import concurrent.futures
import itertools
import json
import os
import pathlib
import random
import signal
import subprocess
import tempfile
import time
from fractions import Fraction

import servers
from servers import byte_by_byte, cut_short, cut_short_with_no_length, hang_up, preceded_by, raw, whole, with_no_length

PROGRAM = os.path.abspath(os.environ["PROGRAM"])


def plan(market, budget, questions, stdout=subprocess.PIPE, answers=None, booked=(), launcher=(), **serving):
    command = [*launcher, PROGRAM, "--budget", str(budget), "--questions", str(questions)]
    if answers:
        command += ["--answers", str(answers)]
    for name in booked:
        command += ["--booked", name]
    return servers.run(command, market, stdout=stdout, stderr=subprocess.PIPE, timeout=120, **serving)


def picks_in(report):
    rows = [line.split() for line in report.split("\n\n")[0].splitlines()[1:]]
    return [(row[1], int(row[3].replace(",", ""))) for row in rows]


def plan_by_asking_everything(market, budget, booked=()):
    picks, reached, questions, left = [], 0, len(booked), dict(market)
    for name in booked:
        price, audience = left.pop(name)
        picks.append((name, servers.headcount(audience & ~reached)))
        reached |= audience
        budget -= price
    while True:
        gains = {
            name: servers.headcount(audience & ~reached)
            for name, (price, audience) in left.items()
            if price <= budget
        }
        questions += len(gains)
        name = min(gains, key=lambda name: (-Fraction(gains[name], left[name][0]), name), default=None)
        if name is None or gains[name] == 0:
            return picks, questions
        price, audience = left.pop(name)
        picks.append((name, gains[name]))
        reached |= audience
        budget -= price


def expect_sample_plan(result, charged, spent, allowance, unanswered=0):
    """Expects the sample market's complete plan for $350, and that the server agrees on what was spent."""
    assert (result.returncode, charged) == (0, spent), (result, charged)
    assert picks_in(result.stdout) == plan_by_asking_everything(servers.SAMPLE, 350)[0], result
    note = f" ({unanswered} got no answer, but may have been charged for)" if unanswered else ""
    assert result.stdout.endswith(f"Questions spent: {spent} of {allowance}{note}\n"), result


def test_a_dropped_connection_is_counted():
    # An HTTP client may quietly repeat a request when a connection that it reused is closed.
    result, charged = plan(servers.SAMPLE, 350, 11, replies={2: hang_up, 7: hang_up})
    expect_sample_plan(result, charged, spent=11, allowance=11, unanswered=2)

    result, charged = plan(servers.SAMPLE, 60, 2, replies={2: hang_up})
    assert (result.returncode, charged) == (3, 2), (result, charged)


def test_a_lost_reply_is_asked_for_again_before_the_run_gives_up():
    result, charged = plan(servers.SAMPLE, 350, 5, replies={1: hang_up})
    assert (result.returncode, charged) == (1, 2), (result, charged)
    assert result.stdout.startswith("Plan: INCOMPLETE, 0 outlets\n"), result
    assert "Questions spent: 2 of 5 (1 got no answer" in result.stdout, result
    assert result.stdout.endswith("(needed: at least 4, left: 3)\n"), result


def test_a_reply_that_breaks_off_is_counted_and_not_used():
    result, charged = plan(servers.SAMPLE, 350, 11, replies={2: cut_short, 7: cut_short})
    expect_sample_plan(result, charged, spent=11, allowance=11, unanswered=2)


def test_an_answer_is_gathered_from_its_pieces():
    result, charged = plan(servers.SAMPLE, 350, 20, otherwise=byte_by_byte)
    expect_sample_plan(result, charged, spent=9, allowance=20)


def test_broken_json_with_no_stated_length_stops_the_run():
    result, charged = plan(servers.SAMPLE, 350, 11, replies={6: cut_short_with_no_length}, otherwise=with_no_length)
    assert (result.returncode, charged) == (3, 6), (result, charged)
    assert picks_in(result.stdout) == [("Daily", 1000)], result


def test_https_with_no_stated_length_and_no_close_notify():
    result, charged = plan(servers.SAMPLE, 350, 20, https=True, otherwise=with_no_length)
    expect_sample_plan(result, charged, spent=9, allowance=20)

    broken = dict.fromkeys(range(1, 21), cut_short_with_no_length)
    result, charged = plan(servers.SAMPLE, 350, 20, https=True, replies=broken, otherwise=with_no_length)
    assert (result.returncode, charged) == (3, 1), (result, charged)
    assert result.stdout.startswith("Plan: INCOMPLETE, 0 outlets\n"), result
    assert "Questions spent: 1 of 20 (1 got no answer" in result.stdout, result


# Whether to use https, and how the server ends a connection.
CLOSES = [
    (False, servers.close_plainly),
    (False, servers.reset),
    (True, servers.close_plainly),
    (True, servers.close_with_notify),
    (True, servers.reset),
]


def test_only_a_finished_answer_is_used_and_it_is_paid_for_once_however_its_connection_closes():
    body = b'{"edition": "2026-fall", "people": 1300}'
    framings = [
        b"\r\n%s" % body,
        b"\r\n%s" % (codecs.BOM_UTF8 + body),
        b"Content-Length: %d\r\n\r\n%s" % (len(body), body),
        b"Transfer-Encoding: chunked\r\n\r\n%x\r\n%s\r\n0\r\n\r\n" % (len(body), body),
    ]
    for (https, close), framing in itertools.product(CLOSES, framings):
        full = b"HTTP/1.1 200 OK\r\nConnection: close\r\n" + framing

        # Without its last five bytes, a reply has broken JSON, or lacks just the chunk that ends it.
        is_seen_to_break = not framing.startswith(b"\r\n") or close == servers.reset
        for reply, expected in [(full, (0, 9)), (full[:-5], (0, 10) if is_seen_to_break else (3, 7))]:
            result, charged = plan(servers.SAMPLE, 350, 20, https=https, replies={7: raw(reply, close)})
            assert (result.returncode, charged) == expected, (https, close.__name__, reply, charged, result)
            assert f"Reach: {'1,650' if result.returncode == 0 else '1,000'} people" in result.stdout, result


def expect_each_wait(refusals, seconds):
    """Makes each refusal the seventh reply of a run, and expects a wait and then the usual plan."""

    def expect_wait(refusal):
        status, rest, https, close = refusal
        reply, times = b"HTTP/1.1 %d Busy\r\nRetry-After: %d\r\n%s" % (status, seconds, rest), []

        def note_time():
            times.append(time.monotonic())

        replies = {7: preceded_by(note_time, raw(reply, close)), 8: preceded_by(note_time, whole)}
        result, charged = plan(servers.SAMPLE, 350, 20, https=https, replies=replies)
        assert len(times) == 2 and times[1] - times[0] >= seconds, (refusal, times, result)
        expect_sample_plan(result, charged, spent=10, allowance=20, unanswered=1)

    servers.certificate()  # The runs share one.
    with concurrent.futures.ThreadPoolExecutor(30) as pool:
        list(pool.map(expect_wait, refusals))


SHORT_BODY = b"Content-Length: 9\r\n\r\nslow"
BROKEN_CHUNK = b"Transfer-Encoding: chunked\r\n\r\n9\r\nslow"
NO_LENGTH = b"\r\nslow"


def test_retry_after_is_obeyed_if_the_body_breaks_off():
    bodies = [(SHORT_BODY, False), (BROKEN_CHUNK, False), (NO_LENGTH, True)]
    expect_each_wait([(429, body, https, servers.close_plainly) for body, https in bodies], 6)


def test_any_refusal_that_is_tried_again_gets_its_wait_however_its_body_ends():
    bad_chunk = b"Transfer-Encoding: chunked\r\n\r\nslow\r\n"
    bodies = [SHORT_BODY, BROKEN_CHUNK, bad_chunk, NO_LENGTH]
    refusals = [(429, body, https, close) for body in bodies for https, close in CLOSES]

    # Even a 404 is tried again if it's shorter than it said.
    refusals += [(status, SHORT_BODY, False, servers.close_plainly) for status in [404, 408, 500, 502, 503, 504]]
    expect_each_wait(refusals, 2)


def test_a_reply_that_is_too_large_stops_the_run():
    body = b'{"edition": "2026-fall", "people": 20}'.ljust(17_000_000)
    for status, header in itertools.product([200, 404], [b"", b"Content-Length: %d\r\n" % len(body)]):
        reply = b"HTTP/1.1 %d Large\r\n%s\r\n%s" % (status, header, body)
        result, charged = plan(servers.SAMPLE, 350, 20, replies={1: raw(reply)})
        assert (result.returncode, charged) == (3, 1), (status, header, result)


def test_lost_output_still_tells_the_questions_spent():
    with open("/dev/full", "w") as full:
        result, _ = plan(servers.SAMPLE, 350, 20, stdout=full)
    assert result.returncode == 4 and "questions spent: 9" in result.stderr, result


def large_market():
    rng = random.Random(1)
    market = {}
    for number in range(5000):
        first = rng.randrange(8000)
        audience = servers.readers(first, first + rng.randrange(200))
        market[f"outlet-{number}"] = (rng.randrange(20, 60), audience)
    return market


def test_a_large_market():
    market = large_market()
    expected, plain_questions = plan_by_asking_everything(market, 1500)
    result, charged = plan(market, 1500, plain_questions)
    assert result.returncode == 0 and picks_in(result.stdout) == expected, result
    assert f"Questions spent: {charged:,} of" in result.stdout, (result, charged)
    assert charged < plain_questions / 10, (charged, plain_questions)
    print(f"{len(expected)} picks took {charged} questions, and not {plain_questions}")

    result, charged = plan(market, 1500, 4999)
    assert (result.returncode, charged) == (1, 0), (result, charged)
    assert result.stdout.endswith("(needed: at least 5,000, left: 4,999)\n"), result


def test_many_booked_outlets():
    market = large_market()
    booked = random.Random(2).sample(sorted(market), 200)
    budget = sum(market[name][0] for name in booked) + 500
    expected, plain_questions = plan_by_asking_everything(market, budget, booked)
    assert len(expected) > len(booked) and any(gain == 0 for _, gain in expected), expected

    result, _ = plan(market, budget, plain_questions, booked=booked)
    assert result.returncode == 0 and picks_in(result.stdout) == expected, result
    assert "\nBooked: 200\n" in result.stdout, result


def test_a_booked_name_matches_exactly():
    name = "Caf\u00e9 Weekly, North"
    market = {**servers.SAMPLE, name: (10, servers.readers(1, 5))}
    result, charged = plan(market, 10, 20, booked=[name])
    assert (result.returncode, charged) == (0, 1) and f"\n1  {name}  " in result.stdout, result

    for other in [name + " ", "Cafe\u0301 Weekly, North"]:
        result, charged = plan(market, 10, 20, booked=[other])
        assert (result.returncode, result.stdout, charged) == (2, "", 0) and other in result.stderr, result


def test_a_file_is_locked_until_its_run_is_killed():
    folder = pathlib.Path.cwd()
    file, pid_file, second = folder / "killed", folder / "pid", []

    def interfere():
        second.extend(plan(servers.SAMPLE, 350, 20, answers=file))
        os.kill(int(pid_file.read_text()), signal.SIGKILL)

    launcher = ["sh", "-c", 'echo $$ > "$0"; exec "$@"', pid_file]
    replies = {6: preceded_by(interfere, hang_up)}
    first, _ = plan(servers.SAMPLE, 350, 20, answers=file, launcher=launcher, replies=replies)
    assert (second[0].returncode, second[0].stdout, second[1]) == (2, "", 0), second
    assert f"{file}: another run is using it" in second[0].stderr, second
    assert first.returncode == -signal.SIGKILL and file.read_text().count("\n") == 5, first

    file.write_text(file.read_text() + '{"edition":"2026-fall","outl')
    result, charged = plan(servers.SAMPLE, 350, 20, answers=file)
    assert (result.returncode, charged) == (0, 5) and "Answers from the file: 4\n" in result.stdout, result
    assert len([json.loads(line) for line in file.read_text().splitlines()]) == 10


def test_what_is_no_file_is_refused():
    folder = pathlib.Path.cwd()
    os.mkfifo(folder / "pipe")
    for path in [folder / "nowhere" / "answers", folder, folder / "pipe", "/dev/null"]:
        result, charged = plan(servers.SAMPLE, 350, 20, answers=path)
        assert (result.returncode, result.stdout, charged) == (2, "", 0) and str(path) in result.stderr, result
    assert not (folder / "nowhere").exists()


def test_a_write_that_stops_partway_leaves_whole_lines():
    folder = pathlib.Path.cwd()
    # The limit is one block of 512 bytes, which the ninth line would pass.
    file, launcher = folder / "limited", ["sh", "-c", 'ulimit -f 1; exec "$@"', "sh"]
    result, charged = plan(servers.SAMPLE, 350, 20, answers=file, launcher=launcher)
    assert (result.returncode, charged) == (3, 9) and "Plan: INCOMPLETE, 4 outlets" in result.stdout, (result, charged)
    assert f"Stopped: can't write to the file of answers: {file}" in result.stdout, result
    assert file.read_text().count("\n") == 8 and file.read_text().endswith("}\n")


def test_a_large_file():
    folder = pathlib.Path.cwd()
    file, rng, names = folder / "large", random.Random(1), [f"outlet-{number}" for number in range(5000)]
    with open(file, "w") as out:
        for number in range(100_000):
            outlets = rng.sample(names, number % 40) + [f"last-{number}"]
            print(json.dumps({"edition": "2026-fall", "outlets": outlets, "people": number}), file=out)

    for from_file in [0, 8]:
        start = time.monotonic()
        result, charged = plan(servers.SAMPLE, 350, 20, answers=file)
        seconds = time.monotonic() - start
        assert (result.returncode, charged) == (0, 9 - from_file) and seconds < 10, (result, charged, seconds)
    print(f"a run with a file of 100,000 answers took {seconds:.1f} s")


def main():
    """Runs each function above whose name begins with test_, in an empty folder of its own."""
    tests = [value for name, value in globals().items() if name.startswith("test_")]
    for test in tests:
        with tempfile.TemporaryDirectory() as folder:
            os.chdir(folder)
            test()
    print(f"{len(tests)} tests passed")


main()
