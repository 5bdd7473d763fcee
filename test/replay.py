#!/usr/bin/env python3
# Replays logs through the built program, $PROGRAM, with --event-time, real pipes and real threads.
import collections
import json
import os
import random
import select
import subprocess
import time

from harness import MIDNIGHT, publish_with, start

FIRST_SLICE = MIDNIGHT // 10


def read_at(title, second):
    at = time.strftime("%Y-%m-%dT%H:%M:%SZ", time.gmtime(MIDNIGHT + second))
    return f'{{"kind":"read","title":"{title}","at":"{at}"}}\n'


def replay(options, lines):
    with open("events", "w") as events:
        events.writelines(lines)
    with open("events") as events:
        return start(f"--event-time {options}", events, stderr=subprocess.PIPE)


def finish(worker, exit_code=0):
    output, log = worker.communicate(timeout=120)
    assert worker.returncode == exit_code, (worker.returncode, log)
    return [json.loads(line) for line in output.splitlines()], log.decode()


def one_read_in_each_slice():
    return (read_at("a", 10 * n) for n in range(5000))


def test_slow_reader_gets_every_chart():
    worker = replay("", one_read_in_each_slice())
    time.sleep(3)
    charts, log = finish(worker)
    assert [chart["slice"] - FIRST_SLICE for chart in charts] == list(range(5000))
    assert [chart["reads"]["events"] for chart in charts] == [min(n + 1, 60) for n in range(5000)]
    assert log == ""


def test_slow_program_gets_the_final_chart():
    slow_upload = publish_with("sleep 1", "exec cat")
    charts, log = finish(replay(slow_upload, one_read_in_each_slice()))
    assert len(charts) < 100 and log == ""
    assert charts[-1]["final"] and charts[-1]["slice"] == FIRST_SLICE + 4999


def test_slow_program_gets_some_of_the_printed_charts():
    # There are gaps longer than the window, and stragglers that are too old for any chart.
    random.seed(3)
    lines, second = [], 0
    for _ in range(300_000):
        second += 5000 if random.random() < 0.0001 else random.random() < 0.2
        lines.append(read_at(random.randrange(200), second - int(random.random() ** 20 * 2500)))

    runs = []
    for publish in ["", publish_with("sleep 0.05", "exec cat")]:
        worker = replay(f"--window 200 --grace 9s {publish}", lines)
        output, log = worker.communicate(timeout=120)
        runs.append((output.splitlines(), log.splitlines()[-1], worker.returncode))
    (printed, *ending), (given, *given_ending) = runs
    assert given_ending == ending and ending[0].startswith(b"trending: lines lost in all: ")
    assert given == sorted(set(given) & set(printed), key=printed.index)
    assert 1 < len(given) < len(printed) and given[-1] == printed[-1]


def test_replay_stops_when_its_reader_goes():
    worker = replay("", one_read_in_each_slice())
    worker.stdout.readline()
    time.sleep(0.5)
    worker.stdout.close()
    assert worker.wait(timeout=120) == 3


def test_rejections_are_logged_without_a_chart():
    worker = start("--event-time", stderr=subprocess.PIPE)
    worker.stdin.write(b'{"kind":"read","title":"a"}\n' * 1_000_000)
    worker.stdin.flush()
    assert select.select([worker.stderr], [], [], 15)[0], "nothing was logged"
    assert os.read(worker.stderr.fileno(), 4096).startswith(b'trending: line 1: "at": is needed')
    charts, log = finish(worker, 1)
    assert charts == [] and len(log.splitlines()) <= 3
    assert log.endswith("lines rejected in all: 1000000\n")


def test_shuffled_flood_agrees_with_exact_counts():
    random.seed(1)
    count = 400_000
    titles = random.choices(range(5000), [1 / (n + 1) for n in range(5000)], k=count)
    seconds = [100 + n // 2000 - int(random.random() ** 4 * 70) for n in range(count)]

    # Each chart's counts are taken as its slice closes, with a window of 5 and a lateness of 2 s.
    by_slice = collections.defaultdict(collections.Counter)
    expected, open_slice, lost = [], 0, 0

    def close():
        nonlocal open_slice
        window = sum((by_slice[open_slice - back] for back in range(5)), collections.Counter())
        if window:
            expected.append((open_slice, window))
        open_slice += 1

    for title, second in zip(titles, seconds):
        while second >= 10 * (open_slice + 1) + 2:
            close()
        by_slice[second // 10][str(title)] += 1
        lost += second // 10 <= open_slice - 5
    while open_slice <= max(seconds) // 10:
        close()

    for counters in [1, 4, 253]:
        options = f"--counters {counters} --capacity 100 --window 5 --grace 9s"
        charts, log = finish(replay(options, map(read_at, titles, seconds)), 1)
        assert log.endswith(f"lines lost in all: {lost}\n") and len(charts) == len(expected)
        for chart, (number, window) in zip(charts, expected):
            below, top = window.copy(), chart["reads"]["top"]
            assert chart["slice"] == FIRST_SLICE + number and not chart["partial"]
            assert chart["reads"]["events"] == sum(window.values())
            for place in top["places"]:
                assert place["low"] <= below.pop(place["title"]) <= place["high"], place
            assert max(below.values(), default=0) <= top["others_at_most"]


def round_ranking(ranking, step):
    ranking["others_at_most"] += -ranking["others_at_most"] % step
    highs_below = [ranking["others_at_most"]]
    for place in reversed(ranking["places"]):
        place["low"] -= place["low"] % step
        place["high"] += -place["high"] % step
        place["lead"] = "certain" if place["low"] > max(highs_below) else "too_close"
        highs_below.append(place["high"])


def test_rounded_replay_agrees_with_unrounded_one():
    random.seed(2)
    titles = random.choices(range(5000), [1 / (n + 1) for n in range(5000)], k=200_000)
    lines = [read_at(title, n // 2000) for n, title in enumerate(titles)]

    # With one counter, the ranges are the same in each run.
    options = "--counters 1 --capacity 500 --top 500 --window 4 --grace 9s"
    for step in [7, 100, 2**63 - 1]:
        expected, _ = finish(replay(options, lines))
        assert any((chart["reads"]["rising"] or {}).get("places") for chart in expected)
        for chart in expected:
            for board in [chart["reads"], chart["likes"]]:
                for ranking in filter(None, [board["top"], board["rising"]]):
                    round_ranking(ranking, step)
        assert finish(replay(f"{options} --round {step}", lines)) == (expected, "")


def peak_kilobytes(worker):
    with open(f"/proc/{worker.pid}/status") as status:
        return next(int(line.split()[1]) for line in status if line.startswith("VmHWM"))


def test_endless_stragglers_take_no_more_memory():
    if not os.path.exists("/proc/self/status"):
        return

    # Each line is of another slice than the one before it, and none closes a slice with a chart.
    shuffled = "".join(read_at(n, 10 * (n % 50)) for n in reversed(range(100_000))).encode()
    worker = start("--event-time --capacity 100 --lateness 10m", stderr=subprocess.PIPE)
    peaks = []
    for repeats in [5, 25]:
        for _ in range(repeats):
            worker.stdin.write(shuffled)
        worker.stdin.flush()
        peaks.append(peak_kilobytes(worker))
    charts, _ = finish(worker)
    assert charts[-1]["reads"]["events"] == 3_000_000
    assert peaks[1] < peaks[0] + 20_000, peaks


test_slow_reader_gets_every_chart()
test_slow_program_gets_the_final_chart()
test_slow_program_gets_some_of_the_printed_charts()
test_replay_stops_when_its_reader_goes()
test_rejections_are_logged_without_a_chart()
test_shuffled_flood_agrees_with_exact_counts()
test_rounded_replay_agrees_with_unrounded_one()
test_endless_stragglers_take_no_more_memory()
