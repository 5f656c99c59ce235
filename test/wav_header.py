"""The header of a stereo WAV file, for the scripts that write their own samples."""
import struct


def wav_header(rate, size, is_float=False):
    """`size` is the samples' size in bytes. They're 16-bit integers, or else 32-bit floats."""
    tag, bits = (3, 32) if is_float else (1, 16)
    frame_size = 2 * bits // 8
    return (
        struct.pack("<4sI4s", b"RIFF", 36 + size, b"WAVE")
        + struct.pack("<4sIHHIIHH", b"fmt ", 16, tag, 2, rate, rate * frame_size, frame_size, bits)
        + struct.pack("<4sI", b"data", size)
    )
