"""A small archive to try the command on: python3 demo/archive.py FOLDER PORT

It starts with the folder's files, keeps all changes in memory, and stops after ten minutes.
"""
import hashlib
import json
import pathlib
import sys
import threading
import time
from http.server import BaseHTTPRequestHandler, ThreadingHTTPServer
from urllib.parse import unquote


class Archive(ThreadingHTTPServer):
    request_queue_size = 64

    def __init__(self, documents, port):
        super().__init__(("127.0.0.1", port), Handler)
        self.documents = dict(documents)
        self.revision = 1
        self.lock = threading.Lock()

    def start(self):
        threading.Thread(target=self.serve_forever, daemon=True).start()

    def answer(self, method, path, condition, body):
        """Returns a status and a body. The caller holds the lock."""
        if (method, path) == ("GET", "/documents"):
            entries = [
                {"name": name, "sha256": hashlib.sha256(content).hexdigest()}
                for name, content in self.documents.items()
            ]
            return 200, json.dumps({"revision": self.revision, "documents": entries}).encode()
        if not path.startswith("/documents/"):
            return 404, b""

        name = unquote(path.removeprefix("/documents/"))
        if method == "GET":
            return (200, self.documents[name]) if name in self.documents else (404, b"")
        if condition != str(self.revision):
            return 412, b""

        self.documents[name] = body
        self.revision += 1
        return 200, json.dumps({"revision": self.revision}).encode()


class Handler(BaseHTTPRequestHandler):
    protocol_version = "HTTP/1.1"
    disable_nagle_algorithm = True

    def respond(self):
        length = int(self.headers.get("Content-Length", 0))
        body = self.rfile.read(length)
        if len(body) < length:  # The client went away, and half a document mustn't be saved.
            self.close_connection = True
            return

        with self.server.lock:
            condition = self.headers.get("If-Revision")
            status, reply = self.server.answer(self.command, self.path, condition, body)
        self.send_response(status)
        self.send_header("Content-Length", str(len(reply)))
        self.end_headers()
        self.wfile.write(reply)

    do_GET = do_PUT = respond

    def log_message(self, *_):
        pass


def read_folder(folder):
    return {path.name: path.read_bytes() for path in pathlib.Path(folder).iterdir()}


if __name__ == "__main__":
    Archive(read_folder(sys.argv[1]), int(sys.argv[2])).start()
    time.sleep(600)
