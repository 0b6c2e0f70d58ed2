"""The large programs that the scripts pack."""
import zlib

SIZE = 2 << 20


def fill(next_piece):
    data = bytearray()
    while len(data) < SIZE:
        data += next_piece()
    return bytes(data[:SIZE])


def made_up_code(rng):
    """Routines built from stock idioms and addresses, with tables and padding between them."""
    addresses = [rng.randbytes(2) for _ in range(300)]
    idioms = [rng.randbytes(rng.randint(1, 9)) for _ in range(200)]

    def routine():
        body = [rng.choice(idioms) + rng.choice(addresses) for _ in range(rng.randint(3, 40))]
        return b"".join(body) + rng.randbytes(rng.randint(0, 30)) + bytes(rng.randint(0, 100))

    return fill(routine)


def fibonacci_word():
    shorter, longer = b"a", b"ab"
    while len(longer) < SIZE:
        shorter, longer = longer, longer + shorter
    return longer[:SIZE]


def programs(rng):
    """Yields each program's name, its bytes and the most that its stream may take."""
    block = rng.randbytes(65536)
    code = made_up_code(rng)

    # Deflate has Huffman coding too, so it should be a little ahead.
    yield "made-up code", code, len(zlib.compress(code, 9)) * 1.15
    yield "noise", rng.randbytes(SIZE), SIZE + 3 * 32
    yield "zeros", bytes(SIZE), 2 + 5 * 32
    yield "zeros, then noise", bytes(SIZE // 2) + rng.randbytes(SIZE // 2), SIZE // 2 + 2 + 8 * 16
    yield "one block, repeated", block * 32, 65536 + 3 + 5 * 31

    # Its chains are so dense that the search only sees a few hundred bytes back.
    yield "Fibonacci word", fibonacci_word(), 5 * SIZE // 300

    # These keep the chains full of matches that are too short to spare the next search.
    yield "two letters", fill(lambda: bytes([rng.choice(b"ab")])), SIZE // 3
    yield "short runs", fill(lambda: bytes(rng.randint(40, 94)) + rng.randbytes(1)), SIZE // 10
    yield "numbered records", fill(lambda: block[:90] + rng.randbytes(2)), SIZE // 10

    # Here a block can't guess the matches that it inherits, so several cores make corrections.
    runs = fill(lambda: bytes([rng.choice(b"ab")]) * rng.randint(500, 20000))
    yield "long runs", runs, 7 * SIZE // 500

    # The slowest that's known: every chain is full, and no match is long enough to spare a search.
    yield "runs between one byte", fill(lambda: bytes(rng.randint(20, 60)) + b"\x01"), SIZE // 16
