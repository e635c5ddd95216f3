#!/usr/bin/env python3
"""Runs a second broker beside the built one, in each way that has to stop it from starting."""
import os
import subprocess

from harness import OPERATOR_TOKEN, PORT, Broker, run, run_script


def exit_code(port, folder, **settings):
    command = [os.environ["PROGRAM"], "--listen", f"127.0.0.1:{port}", "--data", folder]
    return subprocess.run(command, env=settings, capture_output=True, timeout=60).returncode


async def second_broker(broker):
    tokens = f"root:{OPERATOR_TOKEN}"
    assert exit_code(PORT + 1, broker.folder, OPERATOR_TOKENS=tokens) == 3
    assert exit_code(PORT, "other", OPERATOR_TOKENS=tokens) == 1
    assert exit_code(PORT + 1, "other") == 2
    assert await broker.operator.listing("TENANTS") == []
    await broker.stop()


async def main():
    await run(second_broker, await Broker.start())


run_script(main)
