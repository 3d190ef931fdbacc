# The Kraken Juggles

A cooperative juggling toy: a TCP server that players reach with a plain line-by-line client.
