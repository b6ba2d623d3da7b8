// What the two full-size scripts share.

import io

pub data TooMuchMemory { megabytes: Int }

// The rain that falls on a cell in one of the air's steps.
pub fn shower(step: Int, cell: Int) -> Int { (step * 31 + cell * 7) % 101 }

// Prints the most memory that this process has used, and fails if that's over the limit. It does
// nothing on a system that has no /proc.
pub fn check_peak_memory(max_megabytes: Int) {
  status = io.read("/proc/self/status") catch io.Error { reason: :missing, .. } { return }
  (_, rest) = status.cut_bytes("VmHWM:")
  kilobytes = rest?.words().first()?.to_int() else panic("Linux gives the peak as VmHWM")
  megabytes = kilobytes / 1024
  Console.print("peak memory: {megabytes} MB")
  if megabytes > max_megabytes { fail TooMuchMemory { megabytes } }
}
