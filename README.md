# Soil chamber gas sampler

A TCP server that plays a set of soil chambers, joined by long tubes to one gas analyzer.

    stet build
    tmp/main --listen 127.0.0.1:7700
