#!/usr/bin/env -S python3 -B
"""Has a bug for the bench to find."""
from lib.bus import *

send(GET_STATUS, 1)
send(SET_ADDRESS, 1, 5)
