"""Writes caption streams, as FORMAT.md describes them."""

ROLL, LOAD, SHOW, CLEAR, NEW_LINE, SPEAKER, ERASE, REVISIT = range(1, 9)


def with_check_bit(code):
    return code if bin(code).count("1") % 2 else code | 0x80


class Tape:
    def __init__(self):
        self.bytes = bytearray()

    @property
    def frames(self):
        return len(self.bytes) // 2

    def wait(self, frames):
        self.bytes += b"\x80\x80" * frames

    def send(self, operation, argument=1):
        self.bytes.extend(map(with_check_bit, [operation, argument, operation + 0x10, argument]))

    def say(self, text):
        codes = text.encode("ascii") + b"\0" * (len(text) % 2)
        self.bytes.extend(map(with_check_bit, codes))

    def damage(self, bytes_back, bit=0):
        self.bytes[-bytes_back] ^= 1 << bit
