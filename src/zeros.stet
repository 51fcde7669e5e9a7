// Tells blank data from real data.
import ./geometry { sector_size }

// Real data nearly always shows itself in the first sector, and the inner loop is vectorized.
pub simd fn is_zeros(data: [u8]) -> Bool {
  claim result == every byte in data { byte == 0 }

  for start in 0..data.size by sector_size {
    sector = data[start..min(start + sector_size, data.size)]
    var bits = u8(0)
    for byte in sector { bits |= byte }

    if bits != 0 { return false }
  }

  true
}
