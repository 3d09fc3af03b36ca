#!/bin/sh
exec sh test/support/run_program.sh large_broadcast
