"""Runs the built program, $PROGRAM, and talks to it through pipes."""
import os
import subprocess

PROMPTS = ("Inspector?", "or release?", "where to?", "or done?", "(Really, ")


class Session:
    def __init__(self, number, role):
        self.command = [os.environ["PROGRAM"], "--case", str(number), "--as", role]
        self.process = subprocess.Popen(self.command, stdin=subprocess.PIPE, stdout=subprocess.PIPE, text=True)
        # What's asked of the Sergeant, and the replies, are kept out of `typed` and `text`.
        self.typed, self.text, self.advice = "", "", ""
        self.text += self.read()

    def read(self):
        """Returns what's printed, up to the next prompt or the end."""
        printed = ""
        for line in self.process.stdout:
            printed += line
            if any(prompt in line for prompt in PROMPTS):
                break
        return printed

    def exchange(self, line):
        print(line, file=self.process.stdin, flush=True)
        return self.read()

    def send(self, line):
        """Makes a move, and returns the reply."""
        reply = self.exchange(line)
        self.typed += line + "\n"
        self.text += reply
        return reply

    def consult(self, line):
        """Asks the Sergeant, and returns the reply. The same prompt has to follow it."""
        reply, prompt = self.exchange(line)[1:].split("\n\n")
        self.advice += f"{line}\n{reply}\n"
        assert self.text.endswith(f"\n\n{prompt}")
        return reply

    def expect_exit(self):
        assert self.process.wait() == 0

    def kill(self):
        self.process.kill()

    def replay(self, typed):
        """Returns all that a new run of the same game prints for this input."""
        return subprocess.run(self.command, input=typed, capture_output=True, text=True).stdout
