"""Runs the built program on a terminal of its own, for the scripts beside this."""
import os
import pty
import select
import signal

QUESTION = "[y]es, [e]dit again, [n]o: "


class Session:
    def __init__(self, arguments, editor, pager="cat > paged"):
        """`editor` is a shell script, and `arguments` may have redirections."""
        with open("editor", "w") as file:
            file.write(editor)
        settings = {"VISUAL": "sh editor", "PAGER": pager, "TERM": "xterm", "TMPDIR": os.getcwd()}
        self.unread = b""
        self.pid, self.terminal = pty.fork()
        if self.pid == 0:
            signal.signal(signal.SIGINT, signal.SIG_DFL)  # A background job starts with it ignored.
            os.execve("/bin/sh", ["sh", "-c", f'exec "$PROGRAM" {arguments}'], os.environ | settings)

    def _read(self):
        assert select.select([self.terminal], [], [], 60)[0], f"stuck after {self.unread}"
        try:
            chunk = os.read(self.terminal, 65536)
        except OSError:  # This is how Linux says that the terminal has closed.
            chunk = b""
        self.unread += chunk
        return bool(chunk)

    def wait_for(self, text):
        while text.encode() not in self.unread:
            assert self._read(), f"expected {text}, but got {self.unread}"
        self.unread = self.unread.split(text.encode(), 1)[1]

    def type(self, keys):
        os.write(self.terminal, keys.encode())

    def finish(self):
        """Returns the exit code, or minus the signal that ended the run."""
        while self._read():
            pass
        status = os.waitpid(self.pid, 0)[1]
        os.close(self.terminal)
        return os.waitstatus_to_exitcode(status)
