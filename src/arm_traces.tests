// Traces of an arm, with jitter, that show what is and isn't movement.

// A still arm, whose hand slips to the origin in frame 7.
pub const still_arm = """
  frame,shoulder_x,shoulder_y,elbow_x,elbow_y,hand_x,hand_y
  1,51,80,110,79,149,81
  2,49,81,111,80,150,79
  3,51,79,109,81,151,80
  4,49,79,111,81,150,80
  5,50,81,110,79,149,81
  6,49,80,110,79,149,81
  7,51,79,111,80,0,0
  8,50,80,109,79,150,80
  9,49,80,111,79,151,80
  10,50,81,111,80,150,80
  11,50,80,110,79,149,80
  12,51,79,111,80,150,79
  13,49,80,110,81,151,81
  14,50,79,110,81,151,81
  """

// A rigid arm that slides. Every joint slips to the origin in frame 8.
pub const sliding_arm = """
  frame,shoulder_x,shoulder_y,elbow_x,elbow_y,hand_x,hand_y
  1,49,80,110,81,151,81
  2,56,80,116,81,157,80
  3,62,81,121,81,161,80
  4,69,80,128,81,168,80
  5,74,81,135,81,174,80
  6,80,81,140,81,180,80
  7,85,81,146,80,186,81
  8,0,0,0,0,0,0
  9,98,81,157,81,199,81
  10,104,79,165,81,205,81
  11,110,80,171,81,211,80
  12,117,79,175,79,217,80
  13,123,81,181,79,223,79
  14,129,81,187,80,227,79
  """

// A still arm, whose hand slips in frame 6 and whose elbow slips in frame 11.
pub const twice_slipped_arm = """
  frame,shoulder_x,shoulder_y,elbow_x,elbow_y,hand_x,hand_y
  1,49,79,109,80,149,80
  2,49,81,109,80,150,80
  3,50,81,111,79,151,79
  4,49,81,110,79,150,80
  5,50,80,109,81,151,80
  6,49,81,111,80,0,0
  7,51,81,110,81,150,80
  8,49,80,110,81,151,81
  9,50,80,109,79,151,80
  10,51,80,109,79,151,79
  11,50,81,110,160,149,80
  12,51,81,111,79,150,81
  13,51,80,110,80,149,80
  14,50,80,111,80,150,79
  15,51,81,110,81,150,80
  16,50,80,109,80,150,80
  """

// A still arm, whose hand slips by 750 in frame 16.
pub const far_slipped_arm = """
  frame,shoulder_x,shoulder_y,elbow_x,elbow_y,hand_x,hand_y
  1,50,79,110,79,149,81
  2,51,80,109,80,149,79
  3,50,79,110,81,151,80
  4,49,80,109,79,150,80
  5,49,81,110,80,150,81
  6,50,81,111,81,151,79
  7,49,79,110,80,151,81
  8,50,81,110,81,151,79
  9,50,80,110,81,151,81
  10,49,79,109,80,151,80
  11,51,79,111,81,149,79
  12,50,80,111,81,151,81
  13,51,81,110,80,150,80
  14,51,81,109,80,150,79
  15,50,79,111,80,151,80
  16,51,80,110,79,900,80
  17,51,81,110,80,151,79
  18,50,81,111,79,149,81
  19,49,80,109,79,151,79
  20,50,81,110,79,150,81
  21,50,79,109,79,149,81
  22,51,79,111,79,150,81
  23,50,79,109,81,149,80
  24,49,79,111,79,149,81
  25,49,81,110,81,149,80
  26,49,81,111,79,151,80
  27,51,79,109,80,149,80
  28,51,81,110,80,150,81
  29,50,79,109,81,150,79
  30,51,81,111,81,150,81
  31,51,81,109,80,149,81
  32,49,80,110,81,149,79
  """

// A still arm whose hand slips in frame 7, then an overlong gap, and then one swing.
pub const still_then_swinging_arm = """
  frame,shoulder_x,shoulder_y,elbow_x,elbow_y,hand_x,hand_y
  1,50,80,111,80,149,79
  2,51,79,111,80,149,81
  3,51,79,109,79,151,81
  4,50,79,110,80,150,80
  5,49,81,109,81,151,80
  6,49,79,110,81,149,81
  7,49,79,111,80,0,0
  8,51,81,110,80,149,80
  9,50,81,111,80,150,80
  10,49,81,110,81,150,81
  11,50,80,111,79,151,81
  12,49,81,109,80,149,79
  13,49,79,109,79,149,79
  14,50,80,111,80,149,80
  15,50,80,111,80,,
  16,50,79,109,79,,
  17,49,80,110,80,,
  18,50,79,110,79,,
  19,49,79,110,79,,
  20,50,79,108.3,61.3,144.3,44.9
  21,50,79,109,81,150,80
  22,50,81,106.3,98.7,142.3,114.1
  23,49,81,101.1,110.8,129.5,138.9
  24,49,81,99.5,114.9,124.4,146.2
  25,50,79,102.1,109.8,130.5,136.9
  26,51,81,107.3,96.7,142.3,114.1
  27,51,79,109,81,151,80
  28,51,80,106.3,62.3,142.3,44.9
  29,51,80,101.1,49.2,129.5,23.1
  30,51,81,99.5,45.1,125.4,13.8
  31,49,80,101.1,50.2,129.5,23.1
  32,49,81,106.3,62.3,143.3,43.9
  33,49,80,110,80,150,81
  """

// One swing of 12 frames, in which the hand slips in frame 7.
pub const swinging_arm = """
  frame,shoulder_x,shoulder_y,elbow_x,elbow_y,hand_x,hand_y
  1,49,79,106.3,61.3,144.3,45.9
  2,51,80,109,81,149,79
  3,50,79,106.3,98.7,142.3,116.1
  4,49,81,101.1,110.8,129.5,137.9
  5,51,80,99.5,113.9,125.4,145.2
  6,51,81,101.1,110.8,129.5,137.9
  7,51,80,106.3,98.7,0,0
  8,50,80,109,80,150,80
  9,49,79,108.3,61.3,143.3,43.9
  10,51,79,102.1,51.2,131.5,21.1
  11,50,79,99.5,47.1,123.4,13.8
  12,51,79,102.1,50.2,129.5,21.1
  13,50,80,107.3,63.3,142.3,44.9
  14,51,79,111,79,150,79
  """

// One swing of 6 frames, with no slip.
pub const quick_arm = """
  frame,shoulder_x,shoulder_y,elbow_x,elbow_y,hand_x,hand_y
  1,51,81,101.1,51.2,129.5,23.1
  2,50,80,109,80,151,79
  3,50,79,102.1,108.8,129.5,137.9
  4,50,81,102.1,109.8,129.5,136.9
  5,51,81,111,79,149,79
  6,49,79,102.1,50.2,130.5,23.1
  7,49,79,103.1,50.2,129.5,22.1
  8,49,80,110,79,149,81
  """

// An arm that rests for most of its 20 frames, with no slip.
pub const resting_arm = """
  frame,shoulder_x,shoulder_y,elbow_x,elbow_y,hand_x,hand_y
  1,51,80,90.4,125.2,101.9,164.5
  2,51,81,81.4,130.5,84.2,171.4
  3,49,79,88.4,125.2,100.9,162.5
  4,50,81,101.7,109.8,130.9,135
  5,51,79,109.4,88.8,147.4,97.5
  6,49,79,109,81,151,80
  7,49,79,109,79,149,79
  8,49,79,110,80,149,81
  9,51,81,109,79,151,79
  10,50,80,109,80,150,79
  11,49,80,109,80,150,81
  12,51,79,111,81,151,80
  13,49,80,110,80,150,81
  14,50,79,110,80,151,79
  15,49,80,109,81,150,80
  16,49,81,110,80,150,81
  17,49,80,109,81,149,81
  18,49,79,109,80,150,81
  19,50,81,109.4,88.8,147.4,98.5
  20,51,80,102.7,107.8,131.9,135
  21,49,80,90.4,126.2,100.9,162.5
  22,50,80,83.4,131.5,84.2,170.4
  """

// An arm whose forearm points toward the camera and away. No bone turns.
pub const pointing_arm = """
  frame,shoulder_x,shoulder_y,elbow_x,elbow_y,hand_x,hand_y
  1,50,80,50,140,67.5,140
  2,50,80,50,140,75,140
  3,50,80,50,140,82.5,140
  4,50,80,50,140,88,140
  5,50,80,50,140,90,140
  6,50,80,50,140,88,140
  7,50,80,50,140,82.5,140
  8,50,80,50,140,75,140
  9,50,80,50,140,67.5,140
  10,50,80,50,140,62,140
  11,50,80,50,140,60,140
  12,50,80,50,140,62,140
  13,50,80,50,140,67.5,140
  14,50,80,50,140,75,140
  """

// The same arm, which goes on to wave after a long gap.
pub const pointing_then_waving_arm = """
  frame,shoulder_x,shoulder_y,elbow_x,elbow_y,hand_x,hand_y
  1,50,80,50,140,67.5,140
  2,50,80,50,140,75,140
  3,50,80,50,140,82.5,140
  4,50,80,50,140,88,140
  5,50,80,50,140,90,140
  6,50,80,50,140,88,140
  7,50,80,50,140,82.5,140
  8,50,80,50,140,75,140
  9,50,80,50,140,67.5,140
  10,50,80,50,140,62,140
  11,50,80,50,140,60,140
  12,50,80,50,140,62,140
  13,50,80,50,140,67.5,140
  14,50,80,50,140,75,140
  15,50,80,50,140,,
  16,50,80,50,140,,
  17,50,80,50,140,,
  18,50,80,50,140,,
  19,50,80,50,140,,
  20,50,80,107.3,62.3,140.3,39.7
  21,50,80,110,80,150,80
  22,50,80,107.3,97.8,140.2,120.6
  23,50,80,101.9,110.1,121.8,144.8
  24,50,80,99.2,114.3,113.1,151.8
  25,50,80,101.8,110.2,121.5,145.1
  26,50,80,107.2,98.1,140,121.1
  27,50,80,110,80,150,80
  28,50,80,107.2,61.8,139.8,38.7
  29,50,80,101.6,49.4,120.8,14.3
  30,50,80,98.8,45.1,111.8,7.3
  31,50,80,101.5,49.2,120.5,14
  32,50,80,107.1,61.6,139.6,38.2
  33,50,80,110,80,150,80
  """
