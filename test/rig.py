"""Runs the built worker on real sockets, with panels that are written from README.md alone."""
import contextlib, os, random, socket, struct, subprocess, threading, time

PORT = int(os.environ["PORT"])
RED, GREEN, BLUE, BLACK = b"\xff\0\0", b"\0\xff\0", b"\0\0\xff", b"\0\0\0"
SQUARE_FRAME = "clear\nrect 3 3 3 3 red\nshow\n"


class Panel:
    def __init__(self, side, delay, loss):
        self.side, self.delay, self.loss = side, delay, loss
        self.socket = socket.socket(type=socket.SOCK_DGRAM)
        self.socket.bind(("127.0.0.1", 0))
        self.on_show = lambda lights: None
        self.lock = threading.Lock()
        self.restart()
        threading.Thread(target=self.run, daemon=True).start()

    def restart(self):
        with self.lock:
            self.stamp = bytes(8)
            self.hidden = bytearray(os.urandom(3 * self.side**2))
            self.lights = bytes(self.hidden)

    def run(self):
        while True:
            packet, sender = self.socket.recvfrom(512)
            if random.random() < self.loss:
                continue
            time.sleep(self.delay)
            with self.lock:
                if packet[1:9] == self.stamp:
                    self.draw(packet[17:])
                    self.stamp = packet[9:17]
                    if packet[:1] == b"S":
                        self.lights = bytes(self.hidden)
                        self.on_show(self.lights)
                reply = b"A" + packet[9:17] + self.stamp
            if random.random() >= self.loss:
                self.socket.sendto(reply, sender)

    def draw(self, brushes):
        while brushes:
            count, x, y = brushes[:3]
            if count:
                rows, brushes = [brushes[3 : 3 + 3 * count]], brushes[3 + 3 * count :]
            else:
                rows, brushes = [brushes[5:8] * brushes[3]] * brushes[4], brushes[8:]
            for down, row in enumerate(rows):
                start = 3 * ((y + down) * self.side + x)
                self.hidden[start : start + len(row)] = row

    def at(self, x, y):
        return self.lights[3 * (y * self.side + x) :][:3]


@contextlib.contextmanager
def wall(children, panels, side, options=(), delay=0, loss=0):
    """Gives the running worker, and its square panels from left to right."""
    panels = [Panel(side, delay, loss) for _ in range(panels)]
    command = [os.environ["PROGRAM"], "run", "--listen", f"127.0.0.1:{PORT}", *options, *children]
    command += ["--panel-width", str(side), "--panel-height", str(side), "--ack-timeout", "50ms"]
    for panel in panels:
        command += ["--panel", "%s:%d" % panel.socket.getsockname()]
    worker = subprocess.Popen(command, stdin=subprocess.PIPE, stdout=subprocess.PIPE)
    try:
        assert b"listening" in worker.stdout.readline()
        yield worker, panels
        worker.terminate()
        assert worker.wait(20) == 0
    finally:
        worker.kill()


def club_wall(children=("Sam", "Mere")):
    """The club's own wall of 64 by 32, with a leader."""
    return wall(children, panels=2, side=32, options=["--controls"])


def type_in(worker, text):
    worker.stdin.write(text.encode())
    worker.stdin.flush()


def ask(worker, line):
    type_in(worker, line + "\n")
    return worker.stdout.readline().decode().rstrip("\n")


def join(name, lines=""):
    program = socket.create_connection(("127.0.0.1", PORT), timeout=60)
    program.sendall(f"name {name}\n{lines}".encode())
    return program


def reset(program):
    program.setsockopt(socket.SOL_SOCKET, socket.SO_LINGER, struct.pack("ii", 1, 0))
    program.close()


def noise(width, side):
    """A frame of random dots, and what each panel in one row should then show."""
    rows = [os.urandom(3 * width) for _ in range(side)]
    lines = [
        f"dot {x} {y} #{row[3 * x : 3 * x + 3].hex()}\n"
        for y, row in enumerate(rows)
        for x in range(width)
    ]
    lefts = range(0, 3 * width, 3 * side)
    return "".join(lines), [b"".join(row[at : at + 3 * side] for row in rows) for at in lefts]


def run_away(name, lines):
    def loop():
        with contextlib.suppress(OSError):
            while True:
                program.sendall(lines.encode() * 100)

    program = join(name)
    threading.Thread(target=loop, daemon=True).start()
    return program


def eventually(what, condition, seconds=40):
    start = time.monotonic()
    while not condition():
        assert time.monotonic() - start < seconds, f"never happened: {what}"
        time.sleep(0.01)
    print(f"{what}: {time.monotonic() - start:.2f} s")


def consistently(what, condition, seconds):
    end = time.monotonic() + seconds
    while time.monotonic() < end:
        assert condition(), f"didn't last: {what}"
        time.sleep(0.01)


def lit(panels):
    """The colour of each light that isn't dark, for panels that are side by side."""
    return {
        (at * panel.side + x, y): panel.at(x, y)
        for at, panel in enumerate(panels)
        for y in range(panel.side)
        for x in range(panel.side)
        if panel.at(x, y) != BLACK
    }


def has_square(panel, *top_row):
    """Whether it has SQUARE_FRAME's square, and its first row starts with these colours."""
    square = {panel.at(x, y) for x in range(3, 6) for y in range(3, 6)}
    return square == {RED} and all(panel.at(x, 0) == color for x, color in enumerate(top_row))
