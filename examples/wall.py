"""Draws on the light wall from Python. bounce.py shows how to use it."""
import socket
import sys
import threading


class Wall:
    """Give your program your name, and the wall's address if it's on another computer."""

    def __enter__(self):
        if len(sys.argv) < 2:
            sys.exit(f"Run it like this: python3 {sys.argv[0]} YourName [HOST:PORT]")
        host, port = (sys.argv[2] if len(sys.argv) > 2 else "127.0.0.1:7000").rsplit(":", 1)
        self.socket = socket.create_connection((host, int(port)))
        self.socket.setsockopt(socket.IPPROTO_TCP, socket.TCP_NODELAY, 1)
        self.printer = threading.Thread(target=self.print_notices, daemon=True)
        self.printer.start()
        self.send("name", sys.argv[1])
        return self

    def send(self, *words):
        """Sends one command, as in wall.send("dot", 3, 4, "red")."""
        self.socket.sendall((" ".join(map(str, words)) + "\n").encode())

    def print_notices(self):
        try:
            for notice in self.socket.makefile(encoding="utf-8"):
                print(notice, end="", flush=True)
        except ConnectionError:
            pass

    def __exit__(self, _kind, error, _trace):
        if error is None:
            # The wall hangs up once it has drawn everything.
            self.socket.shutdown(socket.SHUT_WR)
            self.printer.join()
        elif isinstance(error, ConnectionError):
            self.printer.join()
            sys.exit("The wall has hung up.")
        return isinstance(error, KeyboardInterrupt)
