#!/bin/sh
exec sh test/support/run_program.sh chaos_on_threads
