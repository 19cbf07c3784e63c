# Prints the list of an image pipeline, which is the load that the program is tuned on:
#
#   awk -v count=20000 -v seed=1 -v far_percent=5 -f test/image_pipeline.awk
#
# There's one stage at each step, which reads the last result and up to two earlier ones. Those are
# a few steps back, or for `far_percent` of them up to 500. A result lives until its last reader.
function below(n) { seed = (seed * 48271) % 2147483647; return seed % n }

# Most results are 1920 x 1080 frames or their halvings, and the rest are tables.
function any_size(pixels) {
  if (below(100) >= 87) return 1024 + below(7168)
  pixels = 1920 * 1080 / 4 ^ below(4)
  return pixels * (1 + below(4))
}

BEGIN {
  for (id = 0; id < count; id++) {
    last[id] = id
    for (reads = id ? 1 + below(3) : 0; reads > 0; reads--) {
      back = reads == 1 ? 1 : 1 + below(below(100) < far_percent ? 500 : 8)
      input = back > id ? 0 : id - back
      last[input] = id
      inputs[id] = inputs[id] " " input
    }
  }

  for (id = 0; id < count; id++) {
    size = any_size()
    printf "stage%d %d %d %d %d", id, size, 2 ^ (4 + below(9)), id, last[id]

    overwritten = ""
    for (at = split(inputs[id], read); at > 0; at--) {
      if (last[read[at]] == id) overwritten = " overwrites stage" read[at]
    }
    print below(100) < 37 ? overwritten : ""
  }
}
