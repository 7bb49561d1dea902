#!/bin/sh
# Hands over a desk that has two active owners, as builds from before handovers allowed.
set -e
. "$(dirname "$0")/support/desk.sh"

# With no owner named, both keep their access.
OWNER_EMAIL=
open_older_desk older_data
log_in owner
log_in olga

OWNER_EMAIL=olga@example.com
crash_and_start
expect_refusal 401 call owner /api/people
expect_refusal 403 log_in owner
call olga /api/people
expect_count 1 '"owner@example.com","role":"owner","is_active":false'
expect_count 3 '"is_active":true'
expect_count 4 '"has_accepted":true'
log_in ada
log_in rex

stop
