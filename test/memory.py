"""What the scripts that run short of memory share."""
from client import Device, large_request, run, running


def fill_the_store(ballast_count=200):
    """Returns connections that hold memory well over the line, for as long as they're kept."""
    fillers = [Device(f"filler{i}") for i in range(20)]
    for i in range(20_000):
        if fillers[i // 1000].refusals(large_request(f"x{i}")):
            return fillers + [Device(f"{i:01023}", "r" * 1023) for i in range(ballast_count)]
    raise AssertionError("the store never filled")


def fill_the_store_but_leave_room_to_connect():
    """Connecting only works up to 75% of memory, which is 6.4 MB over the line.

    This ballast takes about 2.5 MB of that, and waking the watchers can briefly take over 1 MB.
    """
    return fill_the_store(ballast_count=100)


def assert_memory_is_short(device):
    assert device.refusals("<presence/>") == ["internal-server-error"]


def run_with_limit(memory, check):
    """Runs the check on a server whose data folder is named after it."""
    with running("--data", check.__name__, STET_MEMORY=memory):
        run(check)
