#!/bin/sh
# Runs the demo with 600 slow connects under a real limit of 1,024 open files, which a simulated
# test doesn't see. Its clients have to be turned away at their deadline, long before a connect ends.
set -e
mkdir -p tmp
stet build demo/tests/many_jobs.stet --dev -o tmp/many_jobs
ulimit -n 1024
tmp/many_jobs
