// Traces of an arm that show what is and isn't movement, and what may snap.

// A still arm, whose hand slips to the origin in frame 7.
pub const still_arm = """
  frame,shoulder_x,shoulder_y,elbow_x,elbow_y,hand_x,hand_y
  1,51,80,110,79,149,81
  2,49,81,111,80,150,79
  3,51,79,109,81,151,80
  4,49,79,111,81,150,80
  5,50,81,110,79,149,81
  6,49,80,110,79,149,81
  7,51,79,111,80,0,0
  8,50,80,109,79,150,80
  9,49,80,111,79,151,80
  10,50,81,111,80,150,80
  11,50,80,110,79,149,80
  12,51,79,111,80,150,79
  13,49,80,110,81,151,81
  14,50,79,110,81,151,81
  """

// A rigid arm that slides. Every joint slips to the origin in frame 8.
pub const sliding_arm = """
  frame,shoulder_x,shoulder_y,elbow_x,elbow_y,hand_x,hand_y
  1,49,80,110,81,151,81
  2,56,80,116,81,157,80
  3,62,81,121,81,161,80
  4,69,80,128,81,168,80
  5,74,81,135,81,174,80
  6,80,81,140,81,180,80
  7,85,81,146,80,186,81
  8,0,0,0,0,0,0
  9,98,81,157,81,199,81
  10,104,79,165,81,205,81
  11,110,80,171,81,211,80
  12,117,79,175,79,217,80
  13,123,81,181,79,223,79
  14,129,81,187,80,227,79
  """

// A still arm, whose hand slips in frame 6 and whose elbow slips in frame 11.
pub const twice_slipped_arm = """
  frame,shoulder_x,shoulder_y,elbow_x,elbow_y,hand_x,hand_y
  1,49,79,109,80,149,80
  2,49,81,109,80,150,80
  3,50,81,111,79,151,79
  4,49,81,110,79,150,80
  5,50,80,109,81,151,80
  6,49,81,111,80,0,0
  7,51,81,110,81,150,80
  8,49,80,110,81,151,81
  9,50,80,109,79,151,80
  10,51,80,109,79,151,79
  11,50,81,110,160,149,80
  12,51,81,111,79,150,81
  13,51,80,110,80,149,80
  14,50,80,111,80,150,79
  15,51,81,110,81,150,80
  16,50,80,109,80,150,80
  """

// A still arm, whose hand slips by 750 in frame 16.
pub const far_slipped_arm = """
  frame,shoulder_x,shoulder_y,elbow_x,elbow_y,hand_x,hand_y
  1,50,79,110,79,149,81
  2,51,80,109,80,149,79
  3,50,79,110,81,151,80
  4,49,80,109,79,150,80
  5,49,81,110,80,150,81
  6,50,81,111,81,151,79
  7,49,79,110,80,151,81
  8,50,81,110,81,151,79
  9,50,80,110,81,151,81
  10,49,79,109,80,151,80
  11,51,79,111,81,149,79
  12,50,80,111,81,151,81
  13,51,81,110,80,150,80
  14,51,81,109,80,150,79
  15,50,79,111,80,151,80
  16,51,80,110,79,900,80
  17,51,81,110,80,151,79
  18,50,81,111,79,149,81
  19,49,80,109,79,151,79
  20,50,81,110,79,150,81
  21,50,79,109,79,149,81
  22,51,79,111,79,150,81
  23,50,79,109,81,149,80
  24,49,79,111,79,149,81
  25,49,81,110,81,149,80
  26,49,81,111,79,151,80
  27,51,79,109,80,149,80
  28,51,81,110,80,150,81
  29,50,79,109,81,150,79
  30,51,81,111,81,150,81
  31,51,81,109,80,149,81
  32,49,80,110,81,149,79
  """

// A still arm whose hand slips in frame 7, then an overlong gap, and then one swing.
pub const still_then_swinging_arm = """
  frame,shoulder_x,shoulder_y,elbow_x,elbow_y,hand_x,hand_y
  1,50,80,111,80,149,79
  2,51,79,111,80,149,81
  3,51,79,109,79,151,81
  4,50,79,110,80,150,80
  5,49,81,109,81,151,80
  6,49,79,110,81,149,81
  7,49,79,111,80,0,0
  8,51,81,110,80,149,80
  9,50,81,111,80,150,80
  10,49,81,110,81,150,81
  11,50,80,111,79,151,81
  12,49,81,109,80,149,79
  13,49,79,109,79,149,79
  14,50,80,111,80,149,80
  15,50,80,111,80,,
  16,50,79,109,79,,
  17,49,80,110,80,,
  18,50,79,110,79,,
  19,49,79,110,79,,
  20,50,79,108.3,61.3,144.3,44.9
  21,50,79,109,81,150,80
  22,50,81,106.3,98.7,142.3,114.1
  23,49,81,101.1,110.8,129.5,138.9
  24,49,81,99.5,114.9,124.4,146.2
  25,50,79,102.1,109.8,130.5,136.9
  26,51,81,107.3,96.7,142.3,114.1
  27,51,79,109,81,151,80
  28,51,80,106.3,62.3,142.3,44.9
  29,51,80,101.1,49.2,129.5,23.1
  30,51,81,99.5,45.1,125.4,13.8
  31,49,80,101.1,50.2,129.5,23.1
  32,49,81,106.3,62.3,143.3,43.9
  33,49,80,110,80,150,81
  """

// One swing of 12 frames, in which the hand slips in frame 7.
pub const swinging_arm = """
  frame,shoulder_x,shoulder_y,elbow_x,elbow_y,hand_x,hand_y
  1,49,79,106.3,61.3,144.3,45.9
  2,51,80,109,81,149,79
  3,50,79,106.3,98.7,142.3,116.1
  4,49,81,101.1,110.8,129.5,137.9
  5,51,80,99.5,113.9,125.4,145.2
  6,51,81,101.1,110.8,129.5,137.9
  7,51,80,106.3,98.7,0,0
  8,50,80,109,80,150,80
  9,49,79,108.3,61.3,143.3,43.9
  10,51,79,102.1,51.2,131.5,21.1
  11,50,79,99.5,47.1,123.4,13.8
  12,51,79,102.1,50.2,129.5,21.1
  13,50,80,107.3,63.3,142.3,44.9
  14,51,79,111,79,150,79
  """

// One swing of 6 frames, with no slip.
pub const quick_arm = """
  frame,shoulder_x,shoulder_y,elbow_x,elbow_y,hand_x,hand_y
  1,51,81,101.1,51.2,129.5,23.1
  2,50,80,109,80,151,79
  3,50,79,102.1,108.8,129.5,137.9
  4,50,81,102.1,109.8,129.5,136.9
  5,51,81,111,79,149,79
  6,49,79,102.1,50.2,130.5,23.1
  7,49,79,103.1,50.2,129.5,22.1
  8,49,80,110,79,149,81
  """

// An arm that rests for most of its 20 frames, with no slip.
pub const resting_arm = """
  frame,shoulder_x,shoulder_y,elbow_x,elbow_y,hand_x,hand_y
  1,51,80,90.4,125.2,101.9,164.5
  2,51,81,81.4,130.5,84.2,171.4
  3,49,79,88.4,125.2,100.9,162.5
  4,50,81,101.7,109.8,130.9,135
  5,51,79,109.4,88.8,147.4,97.5
  6,49,79,109,81,151,80
  7,49,79,109,79,149,79
  8,49,79,110,80,149,81
  9,51,81,109,79,151,79
  10,50,80,109,80,150,79
  11,49,80,109,80,150,81
  12,51,79,111,81,151,80
  13,49,80,110,80,150,81
  14,50,79,110,80,151,79
  15,49,80,109,81,150,80
  16,49,81,110,80,150,81
  17,49,80,109,81,149,81
  18,49,79,109,80,150,81
  19,50,81,109.4,88.8,147.4,98.5
  20,51,80,102.7,107.8,131.9,135
  21,49,80,90.4,126.2,100.9,162.5
  22,50,80,83.4,131.5,84.2,170.4
  """

// An arm whose forearm points toward the camera and away. No bone turns.
pub const pointing_arm = """
  frame,shoulder_x,shoulder_y,elbow_x,elbow_y,hand_x,hand_y
  1,50,80,50,140,67.5,140
  2,50,80,50,140,75,140
  3,50,80,50,140,82.5,140
  4,50,80,50,140,88,140
  5,50,80,50,140,90,140
  6,50,80,50,140,88,140
  7,50,80,50,140,82.5,140
  8,50,80,50,140,75,140
  9,50,80,50,140,67.5,140
  10,50,80,50,140,62,140
  11,50,80,50,140,60,140
  12,50,80,50,140,62,140
  13,50,80,50,140,67.5,140
  14,50,80,50,140,75,140
  """

// The same arm, which goes on to wave after a long gap.
pub const pointing_then_waving_arm = """
  frame,shoulder_x,shoulder_y,elbow_x,elbow_y,hand_x,hand_y
  1,50,80,50,140,67.5,140
  2,50,80,50,140,75,140
  3,50,80,50,140,82.5,140
  4,50,80,50,140,88,140
  5,50,80,50,140,90,140
  6,50,80,50,140,88,140
  7,50,80,50,140,82.5,140
  8,50,80,50,140,75,140
  9,50,80,50,140,67.5,140
  10,50,80,50,140,62,140
  11,50,80,50,140,60,140
  12,50,80,50,140,62,140
  13,50,80,50,140,67.5,140
  14,50,80,50,140,75,140
  15,50,80,50,140,,
  16,50,80,50,140,,
  17,50,80,50,140,,
  18,50,80,50,140,,
  19,50,80,50,140,,
  20,50,80,107.3,62.3,140.3,39.7
  21,50,80,110,80,150,80
  22,50,80,107.3,97.8,140.2,120.6
  23,50,80,101.9,110.1,121.8,144.8
  24,50,80,99.2,114.3,113.1,151.8
  25,50,80,101.8,110.2,121.5,145.1
  26,50,80,107.2,98.1,140,121.1
  27,50,80,110,80,150,80
  28,50,80,107.2,61.8,139.8,38.7
  29,50,80,101.6,49.4,120.8,14.3
  30,50,80,98.8,45.1,111.8,7.3
  31,50,80,101.5,49.2,120.5,14
  32,50,80,107.1,61.6,139.6,38.2
  33,50,80,110,80,150,80
  """

// A waving arm, whose hand is at the origin in frames 7 and 8.
pub const arm_with_lost_hand = """
  frame,shoulder_x,shoulder_y,elbow_x,elbow_y,hand_x,hand_y
  1,50,80,107.3,62.3,140.3,39.7
  2,50,80,110,80,150,80
  3,50,80,107.3,97.7,140.3,120.3
  4,50,80,102.1,109.8,122.4,144.3
  5,50,80,99.5,113.9,114,151.2
  6,50,80,102.1,109.8,122.4,144.3
  7,50,80,107.3,97.7,0,0
  8,50,80,110,80,0,0
  9,50,80,107.3,62.3,140.3,39.7
  10,50,80,102.1,50.2,122.4,15.7
  11,50,80,99.5,46.1,114,8.8
  12,50,80,102.1,50.2,122.4,15.7
  13,50,80,107.3,62.3,140.3,39.7
  14,50,80,110,80,150,80
  15,50,80,107.3,97.7,,
  """

// A forearm of 40 that's traced at 19, 20, 80 and 81, and a finger of 1 that's traced at 0.
pub const arm_at_the_limits = """
  frame,shoulder_x,shoulder_y,elbow_x,elbow_y,hand_x,hand_y,finger_x,finger_y
  1,50,80,80,132,120,132,120,133
  2,50,80,72,136,112,136,112,137
  3,50,80,63,139,103,139,103,140
  4,50,80,54,140,94,140,94,141
  5,50,80,47,140,82,140,82,141
  6,50,80,41,139,69,139,69,140
  7,50,80,38,139,58,139,58,140
  8,50,80,36,138,55,138,55,139
  9,50,80,38,139,58,139,58,140
  10,50,80,41,139,69,139,69,140
  11,50,80,47,140,82,140,82,141
  12,50,80,54,140,94,140,94,141
  13,50,80,63,139,103,139,103,139
  14,50,80,72,136,112,136,112,136
  15,50,80,80,132,120,132,120,133
  16,50,80,87,127,137,127,137,128
  17,50,80,93,122,159,122,159,123
  18,50,80,97,118,177,118,177,119
  19,50,80,99,115,180,115,180,116
  20,50,80,100,114,180,114,180,115
  21,50,80,99,115,165,115,165,116
  22,50,80,97,118,147,118,147,119
  23,50,80,93,122,133,122,133,123
  24,50,80,87,127,127,127,127,128
  25,50,80,80,132,120,132,120,133
  26,50,80,72,136,112,136,112,137
  """

// An arm that waves, and after a long gap waves again as its forearm points at the camera.
pub const waving_then_pointing_arm = """
  frame,shoulder_x,shoulder_y,elbow_x,elbow_y,hand_x,hand_y
  1,50,80,107.3,62.3,140.3,39.7
  2,50,80,110,80,150,80
  3,50,80,107.3,97.7,140.3,120.3
  4,50,80,102.1,109.8,122.4,144.3
  5,50,80,99.5,113.9,114,151.2
  6,50,80,102.1,109.8,122.4,144.3
  7,50,80,107.3,97.7,140.3,120.3
  8,50,80,110,80,150,80
  9,50,80,107.3,62.3,140.3,39.7
  10,50,80,102.1,50.2,122.4,15.7
  11,50,80,99.5,46.1,114,8.8
  12,50,80,102.1,50.2,122.4,15.7
  13,50,80,107.3,62.3,140.3,39.7
  14,50,80,110,80,150,80
  15,50,80,110,80,,
  16,50,80,110,80,,
  17,50,80,110,80,,
  18,50,80,110,80,,
  19,50,80,110,80,,
  20,50,80,107.3,62.3,140.3,39.7
  21,50,80,110,80,150,80
  22,50,80,107.2,98,140.1,120.8
  23,50,80,101.8,110.3,121.3,145.2
  24,50,80,99,114.7,112.3,152.4
  25,50,80,101.6,110.7,115.9,137.1
  26,50,80,107.1,98.4,121.7,108.9
  27,50,80,110,80,122,80
  28,50,80,107,61.4,121.6,50.7
  29,50,80,101.1,48.6,114.7,21.8
  30,50,80,98.1,44.2,109.6,5.8
  31,50,80,100.9,48.2,118.5,12.3
  32,50,80,106.9,60.9,138.8,36.8
  33,50,80,110,80,150,80
  """

// An arm that swings evenly, once in every 12 frames.
pub const even_arm = """
  frame,shoulder_x,shoulder_y,elbow_x,elbow_y,hand_x,hand_y
  1,200,100,217.73,157.32,251.39,178.93
  2,200,100,200,160,215.58,196.84
  3,200,100,182.27,157.32,174.32,196.52
  4,200,100,170.21,152.08,146.34,184.18
  5,200,100,166.12,149.52,137.43,177.39
  6,200,100,170.21,152.08,146.34,184.18
  7,200,100,182.27,157.32,174.32,196.52
  8,200,100,200,160,215.58,196.84
  9,200,100,217.73,157.32,251.39,178.93
  10,200,100,229.79,152.08,269.45,157.33
  11,200,100,233.88,149.52,273.86,148.35
  12,200,100,229.79,152.08,269.45,157.33
  13,200,100,217.73,157.32,251.39,178.93
  14,200,100,200,160,215.58,196.84
  15,200,100,182.27,157.32,174.32,196.52
  16,200,100,170.21,152.08,146.34,184.18
  17,200,100,166.12,149.52,137.43,177.39
  18,200,100,170.21,152.08,146.34,184.18
  19,200,100,182.27,157.32,174.32,196.52
  20,200,100,200,160,215.58,196.84
  """

// The same swing, which travels 3 right and a half up in each frame.
pub const climbing_arm = """
  frame,shoulder_x,shoulder_y,elbow_x,elbow_y,hand_x,hand_y
  1,200,100,217.73,157.32,251.39,178.93
  2,203,99.5,203,159.5,218.58,196.34
  3,206,99,188.27,156.32,180.32,195.52
  4,209,98.5,179.21,150.58,155.34,182.68
  5,212,98,178.12,147.52,149.43,175.39
  6,215,97.5,185.21,149.58,161.34,181.68
  7,218,97,200.27,154.32,192.32,193.52
  8,221,96.5,221,156.5,236.58,193.34
  9,224,96,241.73,153.32,275.39,174.93
  10,227,95.5,256.79,147.58,296.45,152.83
  11,230,95,263.88,144.52,303.86,143.35
  12,233,94.5,262.79,146.58,302.45,151.83
  13,236,94,253.73,151.32,287.39,172.93
  14,239,93.5,239,153.5,254.58,190.34
  15,242,93,224.27,150.32,216.32,189.52
  16,245,92.5,215.21,144.58,191.34,176.68
  17,248,92,214.12,141.52,185.43,169.39
  18,251,91.5,221.21,143.58,197.34,175.68
  19,254,91,236.27,148.32,228.32,187.52
  20,257,90.5,257,150.5,272.58,187.34
  """

// A swing of 16 frames that travels left and up, and whose hand is missing in frame 110.
pub const retreating_arm = """
  frame,shoulder_x,shoulder_y,elbow_x,elbow_y,hand_x,hand_y
  101,200,100,213.66,158.43,243.95,184.55
  102,197.5,99.75,197.5,159.75,213.08,196.59
  103,195,99.5,181.34,157.93,178.98,197.86
  104,192.5,99.25,167.8,153.93,150.46,189.97
  105,190,99,158.42,150.02,132.39,180.38
  106,187.5,98.75,153.62,148.27,124.93,176.14
  107,185,98.5,153.42,149.52,127.39,179.88
  108,182.5,98.25,157.8,152.93,140.46,188.97
  109,180,98,166.34,156.43,163.98,196.36
  110,177.5,97.75,177.5,157.75,,
  111,175,97.5,188.66,155.93,218.95,182.05
  112,172.5,97.25,197.2,151.93,235.14,164.6
  113,170,97,201.58,148.02,241.51,150.5
  114,167.5,96.75,201.38,146.27,241.36,145.1
  115,165,96.5,196.58,147.52,236.51,150
  116,162.5,96.25,187.2,150.93,225.14,163.6
  117,160,96,173.66,154.43,203.95,180.55
  118,157.5,95.75,157.5,155.75,173.08,192.59
  119,155,95.5,141.34,153.93,138.98,193.86
  120,152.5,95.25,127.8,149.93,110.46,185.97
  121,150,95,118.42,146.02,92.39,176.38
  122,147.5,94.75,113.62,144.27,84.93,172.14
  """
