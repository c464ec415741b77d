"""Prints the log of a made-up outage.

    python3 simulate.py [DEVICES] [--no-disconnects | --late-disconnects]

The server fails at 09:01:00 and is back 20 seconds later. It then falls over once more, as soon as
a quarter of all the devices arrive within a second. With --late-disconnects, it logs a dead
connection only at its idle timeout, 60 seconds after the device's previous row.
"""
import heapq
import random
import sys
from collections import deque

FLAGS = ["--no-disconnects", "--late-disconnects"]
FAULT_AT, DOWNTIME, END = 60, 20, 240
HEARTBEAT, IDLE_TIMEOUT = 30, 60

# Each version's share of the devices, and its delay in seconds before the nth retry.
VERSIONS = {
    "3.9": (15, lambda n: 12),
    "4.1": (45, lambda n: min(2 ** (n - 1), 16)),
    "4.2": (40, lambda n: random.uniform(0, min(2**n, 32))),
}


class Outage:
    def __init__(self, devices, logs_disconnects, logs_late):
        shares = [share for share, _ in VERSIONS.values()]
        self.versions = random.choices(list(VERSIONS), shares, k=devices)
        self.logs_disconnects = logs_disconnects
        self.logs_late = logs_late
        self.last_row_at = [0] * devices
        self.connected = [True] * devices
        self.retries = [0] * devices
        self.timer = [0] * devices  # Raising a device's number cancels what it had planned.
        self.queue = []
        self.down_until = 0
        self.recent_attempts = deque()
        self.is_fragile = False

    def run(self):
        print("time,device,event,version,trigger")
        for device in range(len(self.versions)):
            self.plan(random.uniform(0, HEARTBEAT), "heartbeat", device)
        heapq.heappush(self.queue, (FAULT_AT, "first_fault", -1, 0))
        while self.queue and self.queue[0][0] < END:
            now, action, device, timer = heapq.heappop(self.queue)
            if device < 0:
                self.fall_over(now)
                self.is_fragile = action == "first_fault"
            elif timer == self.timer[device]:
                getattr(self, action)(now, device)

    def plan(self, at, action, device):
        self.timer[device] += 1
        heapq.heappush(self.queue, (at, action, device, self.timer[device]))

    def write(self, now, device, event, version="", trigger=""):
        self.last_row_at[device] = now
        minutes, ms = divmod(int(now * 1000), 60_000)
        time = f"2027-01-08T09:{minutes:02}:{ms // 1000:02}.{ms % 1000:03}Z"
        sys.stdout.write(f"{time},phone-{device},{event},{version},{trigger}\n")

    def fall_over(self, now):
        self.down_until = now + DOWNTIME
        for device, is_connected in enumerate(self.connected):
            if is_connected:
                self.plan(now + random.uniform(0, 0.3), "disconnect", device)

    def heartbeat(self, now, device, event="heartbeat"):
        self.write(now, device, event)
        if random.random() < 0.01:  # Phones lose their signal now and then.
            self.plan(now + random.uniform(1, HEARTBEAT), "disconnect", device)
        else:
            self.plan(now + HEARTBEAT, "heartbeat", device)

    def catchup(self, now, device):
        self.heartbeat(now, device, "catchup")

    def disconnect(self, now, device):
        if self.logs_disconnects:
            logged_at = self.last_row_at[device] + IDLE_TIMEOUT if self.logs_late else now
            self.write(logged_at, device, "disconnect")
        self.connected[device] = False
        self.retries[device] = 0
        self.back_off(now, device)

    def refusal(self, now, device):
        self.write(now, device, "refusal")
        self.back_off(now, device)

    def back_off(self, now, device):
        self.retries[device] += 1
        delay = VERSIONS[self.versions[device]][1](self.retries[device]) + random.uniform(0, 0.02)
        if random.random() < 0.02:  # Someone opens the app, which resets its backoff.
            self.retries[device] = 0
            self.plan(now + random.uniform(0, delay), "user", device)
        else:
            self.plan(now + delay, "auto", device)

    def user(self, now, device):
        self.auto(now, device, "user")

    def auto(self, now, device, trigger="auto"):
        self.write(now, device, "attempt", self.versions[device], trigger)
        if now < self.down_until or self.is_overloaded(now):
            self.plan(now + random.uniform(0.02, 0.08), "refusal", device)
        else:
            self.connected[device] = True
            self.plan(now + random.uniform(0.2, 2), "catchup", device)

    def is_overloaded(self, now):
        self.recent_attempts.append(now)
        while self.recent_attempts[0] < now - 1:
            self.recent_attempts.popleft()
        if not self.is_fragile or len(self.recent_attempts) * 4 < len(self.versions):
            return False
        self.is_fragile = False
        self.down_until = now + DOWNTIME
        heapq.heappush(self.queue, (now + 0.8, "relapse", -1, 0))
        return True


if __name__ == "__main__":
    random.seed(1)
    counts = [int(argument) for argument in sys.argv[1:] if argument not in FLAGS]
    Outage(
        counts[0] if counts else 2000,
        logs_disconnects="--no-disconnects" not in sys.argv,
        logs_late="--late-disconnects" in sys.argv,
    ).run()
