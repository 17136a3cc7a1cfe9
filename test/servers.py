# Stand-ins for the circulation and duplication servers, for the scripts that run the built program.
import http.server
import json
import os
import subprocess
import threading
import time
import urllib.parse

PAGE = 1000


class Library:
    def __init__(self, books, patrons):
        self.lists = {"books": books, "patrons": patrons, "returns": []}
        self.orders = {}
        self.broken = set()

    def take_back(self, order):
        self.lists["returns"].append({"id": len(self.lists["returns"]) + 1, "order": order})

    def get(self, route, query):
        if route[0] == "orders":
            return self.orders.get(route[1])

        records = self.lists[route[0]]
        start = int(query.get("cursor", query.get("after", 0)))
        page = {"items": records[start : start + PAGE]}
        if start + PAGE < len(records):
            page["next"] = str(start + PAGE)
        return page

    def put(self, name, books):
        loaded = [book for book in books if book not in self.broken]
        return self.orders.setdefault(name, {"state": "done", "cartridge": f"C-{name}", "loaded": loaded})


def listen(library, port):
    """Serves on this machine until the script ends."""

    class Handler(http.server.BaseHTTPRequestHandler):
        protocol_version = "HTTP/1.1"
        disable_nagle_algorithm = True

        def answer(self):
            url = urllib.parse.urlsplit(self.path)
            _, service, *route = map(urllib.parse.unquote, url.path.split("/"))
            assert self.headers["Authorization"] == f"Bearer {service}-token"
            if self.command == "PUT":
                order = json.loads(self.rfile.read(int(self.headers["Content-Length"])))
                value = library.put(route[1], order["books"])
            else:
                value = library.get(route, dict(urllib.parse.parse_qsl(url.query)))

            body = json.dumps(value).encode()
            self.send_response(404 if value is None else 200)
            self.send_header("Content-Length", str(len(body)))
            self.end_headers()
            self.wfile.write(body)

        do_GET = do_PUT = answer

        def log_message(self, *_):
            pass

    class Server(http.server.ThreadingHTTPServer):
        request_queue_size = 64

    server = Server(("127.0.0.1", port), Handler)
    threading.Thread(target=server.serve_forever, daemon=True).start()


def serve(library):
    """Serves until the script ends. Returns a function that runs a command, and gives its output."""
    port = int(os.environ["PORT"])
    listen(library, port)

    settings = dict(os.environ)
    for service in ["circulation", "duplication"]:
        settings[f"{service.upper()}_URL"] = f"http://127.0.0.1:{port}/{service}"
        settings[f"{service.upper()}_TOKEN"] = f"{service}-token"

    def dispatch(*arguments):
        result = subprocess.run([os.environ["PROGRAM"], *arguments], env=settings, capture_output=True, text=True)
        assert result.returncode == 0 and result.stderr == "", (arguments, result.returncode, result.stderr)
        return result.stdout

    return dispatch


def timing(dispatch):
    """Returns a function like `dispatch` that also prints how long each command took."""

    def timed(command, *arguments):
        start = time.monotonic()
        output = dispatch(command, *arguments)
        print(f"{command}: {time.monotonic() - start:.1f} s", flush=True)
        return output

    return timed
