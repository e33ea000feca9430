# Downloads From Tape

A TCP server that delivers research files from a simulated tape library. So far it lists them.
