#!/usr/bin/env python3
# Times the charts that the built program, $PROGRAM, gives a --publish program, with --event-time
# and windows that take a while to chart.
import datetime
import json
import random
import signal
import subprocess
import threading
import time

from harness import MIDNIGHT, events_in, publish_with, start


# Measures time by the system's clock, leaving out each gap of over a second in which the machine
# was paused or the clock was set forward. Its thread never waits for a worker, so one that's slow or
# stuck makes no gap.
class Stopwatch:
    def __init__(self):
        self.gaps = []
        self.last_seen = time.time()
        self.lock = threading.Lock()
        threading.Thread(target=self.watch, daemon=True).start()

    def watch(self):
        while True:
            time.sleep(0.05)
            self.look_for_gap()

    def look_for_gap(self):
        with self.lock:
            now = time.time()
            if now - self.last_seen > 1:
                self.gaps.append((self.last_seen, now))
                print(f"the clock skipped {now - self.last_seen:.1f} s", flush=True)
            self.last_seen = now

    def between(self, begin, end):
        self.look_for_gap()  # After a pause, the caller may wake before the watching thread.
        skipped = sum(max(0, min(end, to) - max(begin, since)) for since, to in self.gaps)
        return end - begin - skipped


stopwatch = Stopwatch()


# Notes when each chart comes, and kills a worker that's still running after a minute.
class Run:
    def __init__(self, options, stdin=subprocess.PIPE):
        self.worker = start(f"--event-time {options}", stdin)
        self.charts = []
        self.listener = threading.Thread(target=self.listen, daemon=True)
        self.listener.start()
        self.killer = threading.Timer(60, self.worker.kill)
        self.killer.daemon = True
        self.killer.start()

    def listen(self):
        for line in self.worker.stdout:
            self.charts.append({**json.loads(line), "came": time.time()})

    def send(self, lines, seconds):
        self.worker.stdin.write(stamped(lines, seconds))
        self.worker.stdin.flush()

    def final_chart(self, exit_code=0):
        self.listener.join()
        self.killer.cancel()
        assert self.worker.wait() == exit_code, self.worker.returncode
        assert self.charts[-1]["final"] and not self.charts[-1]["partial"], self.charts[-1]
        return self.charts[-1]


def line_of(kind, title):
    return b'{"kind":"%s","title":"t%d","at":"@"}\n' % (kind, title)


def stamped(lines, seconds):
    at = datetime.datetime.fromtimestamp(seconds, datetime.timezone.utc)
    return lines.replace(b"@", at.isoformat().encode())


# Returns 50 bursts of this many events, with a long tail of titles.
def bursts(size):
    random.seed(1)
    kinds = [b"read" if n % 5 else b"like" for n in range(size)]
    return [
        b"".join(line_of(kind, 100_000 ** random.random()) for kind in kinds) for _ in range(50)
    ]


def test_live_charts_are_fresh_with_a_full_window():
    ticks = bursts(2000)
    run = Run("--slice 100ms --window 6000 --publish cat")

    # The last ten minutes are replayed, and the feed is live once that has caught up.
    tick = int(time.time() * 10) - 6000
    while tick < time.time() * 10 - 1:
        run.send(ticks[tick % 50], tick / 10 + 0.05)
        tick += 1
    first_live = tick
    while stopwatch.between(first_live / 10, tick / 10) < 10:
        time.sleep(max(0, tick / 10 + 0.05 - time.time()))
        run.send(ticks[tick % 50], tick / 10 + 0.05)
        delay = stopwatch.between(tick / 10, time.time())
        assert delay < 5, f"the sender was held up for {delay:.1f} s at tick {tick - first_live}"
        tick += 1
    run.worker.stdin.close()

    assert events_in(run.final_chart()) == 12_000_000
    live = [chart for chart in run.charts if chart["slice"] >= first_live]
    ages = [stopwatch.between((chart["slice"] + 1) / 10, chart["came"]) for chart in live]
    assert len(ages) > 1 and max(ages) < 5, ages


def test_signal_gets_the_final_chart_with_many_slices_open():
    # A fast machine could chart each of 300 open slices in the time allowed, but not each of 1,200.
    quarters = bursts(5000)
    for slices in ["--slice 1s --window 600", "--slice 250ms --window 2400"]:
        run = Run(f"{slices} --lateness 5m --publish cat")
        for quarter in range(2000):
            run.send(quarters[quarter % 50], MIDNIGHT + quarter / 4)

        # The pipe has to be empty, since the signal stops the reading.
        time.sleep(5)
        run.worker.send_signal(signal.SIGTERM)
        assert events_in(run.final_chart(-signal.SIGTERM)) == 10_000_000


def check_refill(seconds_late):
    random.seed(1)
    with open("day", "wb") as day:
        for n in range(1_036_800):
            second = max(n // 12 - seconds_late(), 0)
            day.write(stamped(line_of(b"read", random.randrange(500)), MIDNIGHT + second))
    slow_upload = publish_with("cat", "sleep 1")

    started = time.time()
    with open("day") as day:
        final = Run(f"--window 8640 {slow_upload}", day).final_chart()
    assert events_in(final) == 1_036_800
    took = stopwatch.between(started, final["came"])
    assert took < 15, took


def test_day_is_refilled_in_seconds():
    check_refill(lambda: 0)


def test_day_with_stragglers_is_refilled_in_seconds():
    check_refill(lambda: random.randrange(3600) if random.random() < 0.1 else 0)


test_live_charts_are_fresh_with_a_full_window()
test_signal_gets_the_final_chart_with_many_slices_open()
test_day_is_refilled_in_seconds()
test_day_with_stragglers_is_refilled_in_seconds()
