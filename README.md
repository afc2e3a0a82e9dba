# Withholding in One Question

A stateless UDP server that calculates the tax to withhold from a paycheck.

    stet build
    tmp/main --listen 127.0.0.1:7400 --tables tables.json
