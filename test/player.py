# Lets a script play the built program, $PROGRAM. It checks the width and the time of every answer.
import os
import subprocess
import time

PROMPTS = ("Crossing ", "Stuck!", "Type best")


class Player:
    def __init__(self):
        self.game = subprocess.Popen(
            [os.environ["PROGRAM"]], stdin=subprocess.PIPE, stdout=subprocess.PIPE, encoding="utf-8"
        )

        # This sends "\udcff" in a line as the byte 0xff.
        self.game.stdin.reconfigure(errors="surrogateescape")
        self.read_answer()

    def read_answer(self):
        answer = ""
        for line in self.game.stdout:
            assert len(line.rstrip("\n")) < 80, line
            answer += line
            if line.startswith(PROMPTS):
                return answer
        raise AssertionError(f"the game has ended, after: {answer}")

    def play(self, lines):
        """Plays lines that are separated by semicolons, and returns the answer to the last."""
        for line in lines.split(";"):
            began = time.monotonic()
            print(line, file=self.game.stdin, flush=True)
            answer = self.read_answer()
            seconds = time.monotonic() - began
            assert seconds < 2, f"{line[:60]} took {seconds:.1f} s"
        return answer

    def leave(self):
        self.game.stdin.close()
        assert self.game.stdout.read() == ""
        assert self.game.wait() == 0
