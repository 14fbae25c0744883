stet 55 sha384:26ddffcae810c9e652173bd82c143449b901fbec22662ef3d37be99e9c436ea6b13803723d2f2c6d0cbd96cded67af8a

// All that this program may access. If its code needs more, stet check says what to add.
limits src/main.stet
  may read $1
  may edit $--gate

  // The noise and the noisy threshold stay in modules that have no way to print or log.
  // src/gate_file only needs Random to vary its waits for a turn at the file.
  only src/noise, src/gate_file may use Random
  only src/threshold may use src/noise.stet
  only src/gate may use src/threshold.draw, src/threshold.NoisyThreshold.is_exceeded_by
  only src/gate may use src/threshold.NoisyThreshold.move_to
  only src/gate may use src/threshold.NoisyThreshold.to_saved, src/threshold.restore
  only src/gate, src/gate_file may use src/gate.Gate.to_saved, src/gate.Gate.restore
  only src/main, src/kept_gate may use src/gate_file.stet
  only src/gate_file may use Disk.implement
  only src/main may use Console, Stdout, Log except LogLine
  only src/main, src/query_log may use LogLine

  // Any other function there might hand out the noisy threshold, so making one pub isn't enough.
  only src/threshold may use src/threshold.stet except src/threshold.draw, src/threshold.NoisyThreshold.is_exceeded_by, src/threshold.NoisyThreshold.move_to, src/threshold.NoisyThreshold.to_saved, src/threshold.restore
