#!/usr/bin/env python3
"""Runs the built worker on real sockets, with panels that are written from README.md alone."""
import contextlib, os, random, socket, subprocess, threading, time

PORT = int(os.environ["PORT"])
GREEN, BLACK = b"\0\xff\0", b"\0\0\0"


class Panel:
    def __init__(self, side, delay, loss):
        self.side, self.delay, self.loss = side, delay, loss
        self.socket = socket.socket(type=socket.SOCK_DGRAM)
        self.socket.bind(("127.0.0.1", 0))
        self.on_show = lambda lights: None
        self.lock = threading.Lock()
        self.restart()
        threading.Thread(target=self.run, daemon=True).start()

    def restart(self):
        with self.lock:
            self.stamp = bytes(8)
            self.hidden = bytearray(os.urandom(3 * self.side**2))
            self.lights = bytes(self.hidden)

    def run(self):
        while True:
            packet, sender = self.socket.recvfrom(512)
            if random.random() < self.loss:
                continue
            time.sleep(self.delay)
            with self.lock:
                if packet[1:9] == self.stamp:
                    self.draw(packet[17:])
                    self.stamp = packet[9:17]
                    if packet[:1] == b"S":
                        self.lights = bytes(self.hidden)
                        self.on_show(self.lights)
                reply = b"A" + packet[9:17] + self.stamp
            if random.random() >= self.loss:
                self.socket.sendto(reply, sender)

    def draw(self, brushes):
        while brushes:
            count, x, y = brushes[:3]
            if count:
                rows, brushes = [brushes[3 : 3 + 3 * count]], brushes[3 + 3 * count :]
            else:
                rows, brushes = [brushes[5:8] * brushes[3]] * brushes[4], brushes[8:]
            for down, row in enumerate(rows):
                start = 3 * ((y + down) * self.side + x)
                self.hidden[start : start + len(row)] = row

    def at(self, x, y):
        return self.lights[3 * (y * self.side + x) :][:3]


@contextlib.contextmanager
def wall(names, panels, side, delay=0, loss=0):
    panels = [Panel(side, delay, loss) for _ in range(panels)]
    command = [os.environ["PROGRAM"], "run", "--listen", f"127.0.0.1:{PORT}", *names]
    command += ["--panel-width", str(side), "--panel-height", str(side), "--ack-timeout", "50ms"]
    for panel in panels:
        command += ["--panel", "%s:%d" % panel.socket.getsockname()]
    worker = subprocess.Popen(command, stdout=subprocess.PIPE)
    try:
        assert b"listening" in worker.stdout.readline()
        yield panels
        worker.terminate()
        assert worker.wait(20) == 0
    finally:
        worker.kill()


def join(name, lines=""):
    program = socket.create_connection(("127.0.0.1", PORT), timeout=60)
    program.sendall(f"name {name}\n{lines}".encode())
    return program


def run_away(name, lines):
    def loop():
        with contextlib.suppress(OSError):
            while True:
                program.sendall(lines.encode() * 100)

    program = join(name)
    threading.Thread(target=loop, daemon=True).start()
    return program


def eventually(what, condition, seconds=40):
    start = time.monotonic()
    while not condition():
        assert time.monotonic() - start < seconds, f"never happened: {what}"
        time.sleep(0.01)
    print(f"{what}: {time.monotonic() - start:.2f} s")


def noise(width, side):
    """A frame of random dots, and what each panel in one row should then show."""
    rows = [os.urandom(3 * width) for _ in range(side)]
    lines = [
        f"dot {x} {y} #{row[3 * x : 3 * x + 3].hex()}\n"
        for y, row in enumerate(rows)
        for x in range(width)
    ]
    lefts = range(0, 3 * width, 3 * side)
    return "".join(lines), [b"".join(row[at : at + 3 * side] for row in rows) for at in lefts]


def slow_lossy_panels_show_only_whole_frames():
    with wall(["Mere"], panels=2, side=32, delay=0.005, loss=0.15) as panels:
        frames = [noise(64, 32) for _ in range(5)]
        shown = []
        panels[0].on_show = shown.append
        program = join("Mere", "".join(lines + "show\n" for lines, _ in frames) + "clear\n")
        panels[1].restart()
        is_right = lambda: [panel.lights for panel in panels] == frames[-1][1]
        eventually("the last frame is shown", is_right)
        panels[0].restart()
        eventually("a restarted panel is repainted", is_right)
        assert set(shown) <= {BLACK * 1024, *(lights[0] for _, lights in frames)}
        program.close()


def thirty_runaways_leave_a_child_their_turn():
    loops = ["rect 0 0 64 32 red\nshow\nclear\nshow\n", "oops\n", "\n", "clear\n", "dot 1 1 red\n"]
    names = [f"loop{number}" for number in range(30)]
    with wall([*names, "Mere"], panels=2, side=32, delay=0.005) as panels:
        programs = [run_away(name, loops[at % 5]) for at, name in enumerate(names)]
        assert programs[0].recv(100).startswith(b"Whoa")
        mere = join("Mere", "dot 5 5 green\nshow\n")
        eventually("a dot gets past 30 runaways", lambda: panels[0].at(5, 5) == GREEN, seconds=5)
        mere.close()


def a_program_need_not_listen():
    with wall(["Mere"], panels=2, side=32) as panels:
        # The notice about the first line resets the connection, while most of the rest is unread.
        lines, lights = noise(64, 32)
        join("Mere", f"oops\n{lines}show\n").close()
        eventually("it's all drawn", lambda: [panel.lights for panel in panels] == lights, 10)


def a_stopped_runaway_stops_drawing():
    with wall(["Sam"], panels=1, side=8) as [panel]:
        shows = [time.monotonic()]
        panel.on_show = lambda _: shows.append(time.monotonic())
        program = join("Sam", "rect 0 0 8 8 red\nshow\nclear\nshow\n" * 2000)
        assert program.recv(100).startswith(b"Whoa")
        program.close()
        eventually("the wall is still", lambda: time.monotonic() - shows[-1] > 1, seconds=20)


def a_runaway_that_is_stopped_after_its_last_line_is_dropped():
    # The simulated network doesn't report a reset after a half close, so this is tried here.
    with wall(["Sam"], panels=1, side=5) as [panel]:
        program = join("Sam", "dot 0 0 green\n" * 700 + "show\n")  # 4.5 s of turns
        program.shutdown(socket.SHUT_WR)
        assert program.recv(4, socket.MSG_PEEK) == b"Whoa"
        program.close()  # With the notice unread, this resets the connection.
        time.sleep(4)
        assert panel.at(0, 0) == BLACK


def the_largest_panels_take_a_frame_of_noise():
    with wall(["Mere"], panels=2, side=255) as panels:
        lines, lights = noise(510, 255)
        program = join("Mere", lines + "show")
        program.shutdown(socket.SHUT_WR)
        eventually("130,050 dots", lambda: [panel.lights for panel in panels] == lights)


slow_lossy_panels_show_only_whole_frames()
thirty_runaways_leave_a_child_their_turn()
a_program_need_not_listen()
a_stopped_runaway_stops_drawing()
a_runaway_that_is_stopped_after_its_last_line_is_dropped()
the_largest_panels_take_a_frame_of_noise()
