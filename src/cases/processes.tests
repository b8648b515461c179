import ./marks { check, findings_in }

test "only a with or communicate(), on every route, settles a process's pipes" {
  check("""
    from subprocess import *
    from contextlib import ExitStack, closing
    def sometimes(cmd, is_wanted):
        p = Popen(cmd, stdout=PIPE)  # unexamined
        if is_wanted: p.communicate()

    def too_late(cmd):
        p = Popen(cmd, stdin=PIPE)  # unexamined
        p.communicate(work())

    def by_hand(cmd):
        p = Popen(cmd, stdout=PIPE)  # unexamined
        p.stdout.close()

    def has_no_close(cmd):
        with closing(Popen(cmd, stdout=PIPE)): pass  # unexamined

    def stacked(cmd):
        with ExitStack() as stack:
            stack.enter_context(Popen(cmd, stdout=PIPE)).wait()

    def optional(cmd, is_wanted):
        p = Popen(cmd, stdout=PIPE if is_wanted else DEVNULL, stderr=STDOUT)
        if is_wanted: p.communicate()

    def impatient(cmd, is_wanted):
        p = Popen(cmd, stdout=PIPE if is_wanted else DEVNULL, stderr=STDOUT)  # unexamined
        if is_wanted: p.communicate(timeout=5)
    """)
}

test "kill() is only taken not to fail for the process that timed out" {
  check("""
    from subprocess import PIPE, Popen, TimeoutExpired
    def early(cmd):
        p = Popen(cmd, stdout=PIPE)  # unexamined
        p.kill()
        p.communicate()

    def beside_a_file(p, path):
        f = open(path)  # needs_exception
        try: p.communicate(timeout=5)
        except Exception: p.kill()
        f.close()

    def no_limit(cmd):
        limit = None
        Popen(cmd, stdout=PIPE).communicate(timeout=limit)
    """)
}

test "a file that's given to a process is no pipe, and is still the script's to close" {
  check("""
    import subprocess
    options = dict(stdout=subprocess.PIPE)
    def logged(cmd):
        with open("log", "w") as log:
            subprocess.Popen(cmd, stdout=log, stderr=subprocess.STDOUT).wait()

    def fed(cmd):
        subprocess.Popen(cmd, stdin=open("a"), stdout=subprocess.PIPE).communicate()  # likely
        with subprocess.Popen(cmd, stdin=open("b")): pass  # likely
    """)
}

const runner = """
  from subprocess import Popen
  def by_name(cmd, out): Popen(cmd, stdout=out).wait()
  def by_options(cmd, **options): Popen(cmd, **options).wait()
  def by_position(*given): Popen(*given).wait()
  def careful(cmd, **options): Popen(cmd, **options).communicate()
  def plain(cmd): Popen(cmd, stdout=None).wait()

  """

test "a stream that isn't known may be a pipe, once a PIPE is on the loose" {
  expect findings_in(runner + "import subprocess as s\ns.run(cmd, stdout=s.PIPE)").is_empty()
  expect findings_in(
    runner + "import subprocess as s\ndef f():\n out = s.PIPE\n Popen(cmd, stdout=out)"
  ).map(finding => finding.line) == [10]
  expect findings_in(runner + "from subprocess import PIPE as P\nby_options(cmd, stdout=P)")
      .map(finding => finding.line)
    == [2, 3, 4]
}

test "a process that a helper returns is its caller's" {
  source = """
    import subprocess
    def start(cmd): return subprocess.Popen(cmd, stdout=subprocess.PIPE)
    start("a").communicate()
    start("b").wait()
    """
  expect findings_in(source).map(finding => "{finding.line}: {finding.message}")
    == ["4: can't tell whether this process's pipes are closed"]
}

test "a Popen that's called out of sight is unexamined" {
  check("""
    import functools, subprocess
    start = functools.partial(subprocess.Popen, stdout=subprocess.PIPE)  # unexamined
    class Child(subprocess.Popen): pass  # unexamined
    """)
}

test "asyncio.wait_for gives a communicate() a timeout" {
  check("""
    import asyncio
    from asyncio import create_subprocess_exec as start, wait_for
    from asyncio.subprocess import PIPE
    async def gives_up(cmd, seconds):
        p = await start(cmd, stdout=PIPE)  # unexamined
        await asyncio.wait_for(p.communicate(), {each("5", "timeout=seconds", "seconds + 1")})

    async def by_name(cmd):
        p = await start(cmd, stdout=PIPE)  # unexamined
        talk = p.communicate()
        await wait_for(talk, 5)

    async def patient(cmd):
        p = await start(cmd, stdout=PIPE)
        await wait_for(p.communicate(), timeout=None)

    async def kills(cmd):
        p = await start(cmd, stdout=PIPE)
        try: await wait_for(p.communicate(), 5)
        except {each("asyncio.TimeoutError", "TimeoutError", "Exception")}:
            p.kill()
            await p.communicate()

    async def wrong_handler(cmd):
        p = await start(cmd, stdout=PIPE)  # unexamined
        try: await wait_for(p.communicate(), 5)
        except asyncio.CancelledError: await p.communicate()
    """)
}
