#!/bin/sh
exec sh test/support/run_program.sh long_seasons
