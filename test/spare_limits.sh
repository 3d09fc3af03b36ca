#!/bin/sh
exec sh test/support/run_program.sh spare_limits
