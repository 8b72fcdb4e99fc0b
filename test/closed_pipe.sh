#!/bin/sh
# If whatever was reading the report has gone, the exit code is the one for output that was lost.
exec python3 - <<'END'
import os, subprocess

reader, writer = os.pipe()
os.close(reader)
club = b'{"solo_limit_minutes": 120, "interpreters": [], "events": []}'
run = subprocess.run([os.environ["PROGRAM"]], input=club, stdout=writer, stderr=subprocess.PIPE)
assert run.returncode == 3 and b"the output is incomplete" in run.stderr, run
END
