# volume

A simulated file system that seals council records against change, enforces retention dates and holds, and finds what is due for disposal.
