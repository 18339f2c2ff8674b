// Why a median says how many sizes are over a limit.
part of suspects

proof fn count_over(sizes: [Int], size: Int, at: Int) {
  require 0 <= at < sizes.size
  require every j in 0..sizes.size {
    every i in 0..j { sizes[i] <= sizes[j] }
  }

  claim (sizes[at] > size) == (sizes.count(other => other > size) >= sizes.size - at)
}
