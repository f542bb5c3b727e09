# Self-Correcting Orrery

A terminal orrery that stores its date as remainders on ten coprime wheels.

    stet build -o tmp/orrery
    tmp/orrery play
    tmp/orrery crank 1969-07-20 mars+3
    tmp/orrery read 21 37 32 41 20 45 52 23 51 20
    tmp/orrery trials
