"""A stand-in for the service in PRINTER.md, which keeps everything in memory and prints nothing.

    python3 printer.py PORT

It takes any token, spends two seconds on each file, and stops after an hour. To send an order to
the press, POST to /orders/ID/print.
"""
import hashlib
import http.server
import json
import sys
import threading
import time
import urllib.parse

CHECK_SECONDS = 2

# For each action, the statuses that it changes, what they become, and those that it refuses.
ACTIONS = {
    "confirm": (["draft"], "queued", ["canceled"]),
    "cancel": (["draft", "queued"], "canceled", ["printing"]),
    "print": (["queued"], "printing", ["draft", "canceled"]),
}

uploaded_at = {}
orders = {}


def file_status(digest):
    return "accepted" if time.monotonic() - uploaded_at[digest] >= CHECK_SECONDS else "checking"


def respond(route, query, body):
    match route:
        case ["PUT", "files", digest] if digest == hashlib.sha256(body).hexdigest():
            uploaded_at.setdefault(digest, time.monotonic())
            return 202, {}
        case ["GET", "files", digest] if digest in uploaded_at:
            return 200, {"status": file_status(digest)}
        case ["GET", "projects", project, "orders"]:
            wanted = {"project": project, **query}.items()
            return 200, {"orders": [order for order in orders.values() if wanted <= order.items()]}
        case ["POST", "projects", project, "orders"]:
            order = {**json.loads(body), "id": f"P{len(orders) + 1}", "project": project, "status": "draft"}
            if file_status(order["job"]["file"]) != "accepted":
                return 409, {"error": "the file is still being checked"}
            orders[order["id"]] = order
            return 201, order
        case ["POST", "orders", order_id, action] if order_id in orders and action in ACTIONS:
            order = orders[order_id]
            changed, outcome, refused = ACTIONS[action]
            if order["status"] in refused:
                return 409, {"error": f"the order is {order['status']}"}
            if order["status"] in changed:
                order["status"] = outcome
            return 200, order
    return 404, {"error": "not found"}


class Handler(http.server.BaseHTTPRequestHandler):
    def answer(self):
        url = urllib.parse.urlsplit(self.path)
        body = self.rfile.read(int(self.headers.get("Content-Length", 0)))
        route = [self.command, *url.path.strip("/").split("/")]
        status, reply = respond(route, dict(urllib.parse.parse_qsl(url.query)), body)
        text = json.dumps(reply).encode() + b"\n"
        self.send_response(status)
        self.send_header("Content-Length", str(len(text)))
        self.end_headers()
        self.wfile.write(text)

    do_GET = do_PUT = do_POST = answer

    def log_message(self, *_):
        pass


def start(port):
    server = http.server.HTTPServer(("127.0.0.1", port), Handler)
    threading.Thread(target=server.serve_forever, daemon=True).start()


if __name__ == "__main__":
    start(int(sys.argv[1]))
    time.sleep(3600)
