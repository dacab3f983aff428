# Phantom Pinball Switches

An HTTP service on Postgres that finds the failed diode in a pinball machine's grid of switches.
