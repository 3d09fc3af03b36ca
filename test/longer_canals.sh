#!/bin/sh
exec sh test/support/run_program.sh longer_canals
