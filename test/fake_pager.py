"""A paging service as PAGER.md describes it, whose pilots reply at once.

To try the dispatcher by hand, run `python3 test/fake_pager.py PORT`. Every pilot then accepts.
"""
import http.server
import json
import sys
import threading


class Handler(http.server.BaseHTTPRequestHandler):
    protocol_version = "HTTP/1.1"
    disable_nagle_algorithm = True

    def do_PUT(self):
        page, offer = self.read_json(), self.path.removeprefix("/offers/")
        with self.server.lock:
            if self.server.puts_to_fail > 0:
                self.server.puts_to_fail -= 1
                return self.respond(500, {})
            known = self.server.offers.get(offer)
            is_settled = (known is not None and page["status"] != "released"
                          and known["status"] not in ("open", page["status"]))
            if not is_settled:
                self.server.offers[offer] = page
            if known is None and page["status"] == "open":
                self.server.answers[offer] = self.server.answer(page)
        self.respond(409 if is_settled else 200, {})

    def do_POST(self):
        answers = [(offer, self.server.answers.get(offer)) for offer in self.read_json()["offers"]]
        replies = [{"offer": offer, "answer": answer} for offer, answer in answers if answer]
        self.respond(200, {"replies": replies})

    def read_json(self):
        return json.loads(self.rfile.read(int(self.headers["Content-Length"])))

    def respond(self, status, value):
        body = json.dumps(value).encode()
        self.send_response(status)
        self.send_header("Content-Length", str(len(body)))
        self.end_headers()
        self.wfile.write(body)

    def log_message(self, *_):
        pass


class FakePager(http.server.ThreadingHTTPServer):
    """`answer` takes a page, and returns "accepted", "declined" or None."""

    request_queue_size = 64
    puts_to_fail = 0

    def __init__(self, port, answer):
        super().__init__(("127.0.0.1", port), Handler)
        self.answer, self.offers, self.answers, self.lock = answer, {}, {}, threading.Lock()

    def pages(self, status):
        with self.lock:
            return [page for page in self.offers.values() if page["status"] == status]


if __name__ == "__main__":
    FakePager(int(sys.argv[1]), lambda page: "accepted").serve_forever()
