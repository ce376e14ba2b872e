"""Has Linux refuse some of a process's own calls with EPERM, as it would for another user's job."""
import ctypes
import errno
import platform
import struct

NUMBERS = {
    "x86_64": {"kill": 62, "pidfd_send_signal": 424, "setpriority": 141},
    "aarch64": {"kill": 129, "pidfd_send_signal": 424, "setpriority": 140},
}.get(platform.machine())

LOAD, JUMP_IF_EQUAL, RETURN = 0x20, 0x15, 0x06
CALL, SECOND_ARGUMENT = 0, 24  # These are offsets in struct seccomp_data.
ALLOW, REFUSE = 0x7FFF0000, 0x50000 | errno.EPERM
PR_SET_NO_NEW_PRIVS, PR_SET_SECCOMP, SECCOMP_MODE_FILTER = 38, 22, 2


def refuse(signals=(), priorities=False):
    """Applies to this process and to all that it starts, for good."""
    program = []
    for call in ["kill", "pidfd_send_signal"]:
        for signal in signals:
            program += [
                (LOAD, 0, 0, CALL), (JUMP_IF_EQUAL, 0, 3, NUMBERS[call]),
                (LOAD, 0, 0, SECOND_ARGUMENT), (JUMP_IF_EQUAL, 0, 1, signal),
                (RETURN, 0, 0, REFUSE)]
    if priorities:
        program += [
            (LOAD, 0, 0, CALL), (JUMP_IF_EQUAL, 0, 1, NUMBERS["setpriority"]),
            (RETURN, 0, 0, REFUSE)]
    program.append((RETURN, 0, 0, ALLOW))

    code = ctypes.create_string_buffer(b"".join(struct.pack("HBBI", *step) for step in program))
    header = ctypes.create_string_buffer(struct.pack("HP", len(program), ctypes.addressof(code)))
    prctl = ctypes.CDLL(None).prctl
    prctl.argtypes = [ctypes.c_int] + [ctypes.c_ulong] * 4
    assert prctl(PR_SET_NO_NEW_PRIVS, 1, 0, 0, 0) == 0
    assert prctl(PR_SET_SECCOMP, SECCOMP_MODE_FILTER, ctypes.addressof(header), 0, 0) == 0
