# Self-Correcting Orrery

A terminal orrery that stores its date as remainders on ten coprime wheels.

    stet build -o tmp/orrery
    tmp/orrery crank 1969-07-20 mars+3
