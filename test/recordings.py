# A helper for the other scripts.


def record(path, extra_bytes):
    """Writes a recording of 2 GB and `extra_bytes`, as a sparse file."""
    with open(path, "wb") as recording:
        recording.write(b"video")
        recording.truncate(2_000_000_000 + extra_bytes)
