// Lets models that take different time steps, on different threads, exchange grids.

pub module

part setup, running
