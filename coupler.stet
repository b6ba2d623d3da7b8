// Lets models that take different time steps, on different threads, exchange grids.
//
// Declare the models, their grids and their inputs in a `Setup`, and provide `Exchange` with what
// its `start` returns. Each thread then calls its model's `run`, and reads and publishes in every
// step. README.md has an example.

pub module

part setup, running, run_errors
